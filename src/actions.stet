// What a technician can do with a draft, and the rules that every such action keeps.
// src/records.stet loads and stores the rows.
import error
import ./drafts { Calibration, Draft, Earlier }
import ./entries { Change, Points }
import ./fits { Tolerance }
import ./layouts { ChannelId, Layout, Move, Version }
import ./refusals { Refusal, Verdict }
import ./verification

// What a technician has asked for. `seen` is the version or the move that they were looking at.
pub type Action =
  | start(earlier: Earlier?)
  | enter(seen: Version, changes: Map<ChannelId, Change?>, tolerances: Map<ChannelId, Tolerance?>)
  | add_points(seen: Version, added: Map<ChannelId, Points>)
  | rebase(seen: Move?, drop: Set<ChannelId>)
  | save
  | discard

// The rows that one draft's id names. Saving replaces the first with the second.
pub data Work { draft: Draft? = none, calibration: Calibration? = none }

// Every change to a draft is made here, so these claims hold for each route, and for any action
// that's added later. `current` is the device's layout, and `who` is the caller's id.
pub fn keep_rules(edit work: Work, current: Layout, who: Str, action: Action) {
  // ## Owners

  // Nobody but its owner does anything with a draft, and it never changes hands.
  claim if succeeds and (old work).draft is some(draft) { draft.owner_id == who }
  claim if succeeds and work.draft is some(draft) { draft.owner_id == who }

  // A draft lasts until it's discarded or saved.
  claim if succeeds and (old work).draft is not none {
    (work.draft is none) == (action is :discard | :save)
  }

  // ## Starting

  // A new draft is blank, and has the device's current layout.
  claim if succeeds and (old work).draft is none and work.draft is some(new) {
    action is :start(earlier)
      and identical(new.layout, current)
      and new.entries.value.is_empty()
      and (earlier is not none or new.tolerances.value.is_empty())
  }

  // If it's started from an earlier one, it has just the tolerances of the matching channels.
  claim every id: ChannelId {
    if succeeds and action is :start(some(earlier)) and work.draft is some(new) {
      identical(
        new.tolerance_of(id),
        if drafts.is_unchanged(id, earlier.layout, current) {
          earlier.tolerances.value.get(id)
        } else {
          none
        },
      )
    }
  }

  // Whoever asked for tolerances never gets a draft that nothing would check.
  claim if succeeds and action is :start(some(_)) and work.draft is some(new) {
    any id, _ in new.tolerances.value { new.layout.units.value.has(id) }
  }

  // Starting a draft never changes one that's already there, or a calibration.
  claim if action is :start(_)
      and ((old work).draft is not none or (old work).calibration is not none) {
    fails and identical(work, old work)
  }

  // ## A channel's values, points and tolerance

  // A typed value or a channel's points are just what was entered. A rebase keeps exactly those of
  // the unchanged channels.
  claim every id: ChannelId {
    if succeeds and (old work).draft is some(was) and work.draft is some(now) {
      match action {
        :enter(_, changes, _) => drafts.has_entered(now, was, id, changes)
        :add_points(_, added) => drafts.has_added(now, was, id, added)
        :rebase(_, _) if not drafts.is_unchanged(id, was.layout, current) =>
          now.entry_of(id) is none
        else => identical(now.entry_of(id), was.entry_of(id))
      }
    }
  }

  // So is a tolerance, which nothing but a change to it or a rebase takes away.
  claim every id: ChannelId {
    if succeeds and (old work).draft is some(was) and work.draft is some(now) {
      identical(now.tolerance_of(id), match action {
        :enter(_, _, tolerances) => tolerances.get(id) else was.tolerance_of(id)
        :rebase(_, _) if not drafts.is_unchanged(id, was.layout, current) => none
        else => was.tolerance_of(id)
      })
    }
  }

  // A channel that's left with any points has only lost those that its owner said they had seen.
  claim every id: ChannelId {
    if succeeds
        and (old work).draft is some(was)
        and work.draft is some(now)
        and not now.points_of(id).is_empty() {
      every point in was.points_of(id) {
        now.points_of(id).has(point)
          or (action is :enter(_, changes, _)
            and changes.get(id) is some(some(:measured(_, replaces)))
            and replaces.has(point))
      }
    }
  }

  // ## Rebasing

  // A rebase moves a draft to the current layout, and nothing else moves it.
  claim if succeeds and (old work).draft is some(was) and work.draft is some(now) {
    if action is :rebase(_, _) {
      identical(now.layout, current)
    } else {
      identical(now.layout, was.layout)
    }
  }

  // No value, point or tolerance is ever carried to a layout where its channel is missing or has
  // another unit.
  claim every id: ChannelId {
    if succeeds and (old work).draft is some(was) and work.draft is some(now) {
      identical(now.layout, was.layout)
        or drafts.has_nothing(now, id)
        or drafts.is_unchanged(id, was.layout, now.layout)
    }
  }

  // A draft only loses a channel, or its unit, if its owner named that channel for just this move.
  claim every id: ChannelId {
    if succeeds
        and (old work).draft is some(was)
        and work.draft is some(now)
        and was.layout.units.value.has(id)
        and now.layout.units.value.get(id) != was.layout.units.value.get(id) {
      action is :rebase(some(seen), drop)
        and drop.has(id)
        and seen.from == was.layout.version
        and seen.to == now.layout.version
    }
  }

  // ## Saving

  // A save makes a calibration, and nothing else does.
  claim if succeeds { (work.calibration is not none) == (action is :save) }

  // A saved calibration is final.
  claim if succeeds and (old work).calibration is not none {
    identical(work.calibration, (old work).calibration)
  }

  // A calibration is saved only against the device's current layout, with every channel's value.
  claim if succeeds and (old work).calibration is none and work.calibration is some(saved) {
    saved.layout.version == current.version
      and saved.layout.units == current.units
      and every id, _ in current.units.value { saved.values.value.has(id) }
  }

  // What's saved is exactly the caller's own draft, under their name, and it uses the draft up.
  claim if succeeds and (old work).calibration is none and work.calibration is some(saved) {
    (old work).draft is some(draft)
      and draft.owner_id == who
      and saved.technician_id == who
      and identical(saved.layout, draft.layout)
      and drafts.has_channels_of(saved, draft)
      and identical(saved.tolerances, draft.tolerances)
      and work.draft is none
  }

  // No calibration has a value that its own points don't give.
  claim if succeeds and (old work).calibration is none and work.calibration is some(saved) {
    every id, points in saved.points.value {
      identical(saved.values.value.get(id), fits.best_fit(points))
    }
  }

  // Every fitted value rests on two different references, however close they are.
  claim if succeeds and (old work).calibration is none and work.calibration is some(saved) {
    every _, points in saved.points.value {
      any low in points {
        any high in points { low.reference < high.reference }
      }
    }
  }

  // No calibration has a channel that fails its tolerance, by the numbers that it stores. That
  // takes three different readings, three different references and no greater error. The references
  // may be close together, so 0, 10 and 10.001 will do.
  claim if succeeds and (old work).calibration is none and work.calibration is some(saved) {
    every id, value in saved.values.value {
      if saved.tolerances.value.get(id) is some(tolerance) {
        verification.has_three_readings(saved.points_of(id))
          and verification.has_three_rising_references(saved.points_of(id))
          and verification.is_within(value, saved.points_of(id), tolerance)
      }
    }
  }

  // ## Refusals

  // A valid request is never refused, and an invalid one always is.
  claim succeeds == is_valid(old work, current, who, action)

  // Someone else's draft gets just the refusal that a missing one does, whatever is in it.
  claim if action is not :start(_)
      and (old work).calibration is none
      and not ((old work).draft is some(draft) and draft.owner_id == who) {
    fails error.Error(refusal) and identical(refusal, error.not_found())
  }

  // Only a rebase or a save is refused with reasons, and those tell the owner exactly why.
  claim if fails Refusal(_) { action is :rebase(_, _) | :save }
  claim if fails
      and (old work).calibration is none
      and (old work).draft is some(was)
      and was.owner_id == who {
    match action {
      :rebase(_, _) => fails Refusal(refusal)
        and refusal.code == :channels_changed
        and drafts.lists_conflicts(refusal.reasons, was, current)
        and layouts.is_move(refusal.move, was.layout, current)
      :save => fails Refusal(refusal) and drafts.explains_unsaved(refusal, was, current)
      else => true
    }
  }

  // Whatever the refusal of a stale draft is, it gives every tolerance that a rebase would drop.
  claim if fails Refusal(refusal) and (old work).draft is some(was) {
    every id, _ in was.layout.units.value {
      drafts.is_unchanged(id, was.layout, current) or refusal.reasons.any(listed => {
        listed.channel == id and identical(listed.tolerance, was.tolerance_of(id))
      })
    }
  }

  // ## The action itself

  if work.calibration is not none { fail error.not_found("the draft has been saved") }
  if action is :start(earlier) and work.draft is none {
    work.draft = Draft.blank(who, current, earlier)
    return
  }

  edit draft = work.draft else fail error.not_found()
  if draft.owner_id != who { fail error.not_found() }
  match action {
    :start(_) => fail error.conflict("the draft has already been started")
    :enter(seen, changes, tolerances) => draft.enter(seen, changes, tolerances)
    :add_points(seen, added) => draft.add_points(seen, added)
    :rebase(seen, drop) => draft.rebase(current, seen, drop)
    :save => {
      work.calibration = draft.to_calibration(current)
      work.draft = none
    }
    :discard => work.draft = none
  }
}

spec fn is_valid(work: Work, current: Layout, who: Str, action: Action) -> Bool {
  if work.calibration is not none { return false }
  draft = work.draft else return action is :start(earlier) and drafts.can_start(earlier, current)
  units = draft.layout.units.value
  draft.owner_id == who and match action {
    :start(_) => false
    :enter(seen, changes, tolerances) => seen == draft.layout.version
      and (every id, change in changes { drafts.takes_change(draft, id, change) })
      and every id, _ in tolerances { units.has(id) }
    :add_points(seen, added) => seen == draft.layout.version
      and every id, points in added { drafts.takes_points(draft, id, points) }
    :rebase(seen, drop) => every id, _ in units {
      drafts.is_unchanged(id, draft.layout, current)
        or (drop.has(id) and layouts.is_move(seen, draft.layout, current))
    }
    :save => draft.layout == current and drafts.is_complete(draft) and drafts.is_verified(draft)
    :discard => true
  }
}

// ## For the handlers' claims

// Whether a handler's reply tells what came of its action, with any refusal passed on untouched.
pub spec fn is_true_verdict<R>(verdict: Verdict<R>) -> Bool {
  match verdict {
    :done(_) => keep_rules returned _
    :refused(sent) => any keep_rules(_, _, _, _) failed Refusal(refusal) {
      identical(sent, refusal)
    }
  }
}

// Whether a handler's error is the very one that the rules gave, if they refused its action.
pub spec fn is_true_error(sent: error.Error) -> Bool {
  keep_rules never failed _
    or any keep_rules(_, _, _, _) failed error.Error(refusal) { identical(sent, refusal) }
}
