// How a reply shows the channels of a draft or of a calibration, in their layout's order.
import json { Json }
import ./drafts { Calibration, Draft }
import ./fits { Point, Tolerance, Value }

// `offset`, `gain` and each point's `error` are null while the channel is blank.
pub data ChannelView {
  id: Text,
  unit: Text,
  offset: F64?,
  gain: F64?,
  tolerance: F64?,
  points: List<PointView>,
}

pub ChannelView is Json { writes_null = true }

pub data PointView { reference: F64, reading: F64, error: F64? }
pub PointView is Json { writes_null = true }

fn ChannelView.new(
  id: Str,
  unit: Str,
  value: Value?,
  tolerance: Tolerance?,
  points: [Point],
) -> ChannelView {
  ChannelView {
    id,
    unit,
    offset: value?.offset,
    gain: value?.gain,
    tolerance,
    points: points.map(point => {
      PointView {
        reference: point.reference,
        reading: point.reading,
        error: value?.error_at(point),
      }
    }),
  }
}

pub fn of_draft(draft: Draft) -> List<ChannelView> {
  draft.layout.units.value.map((id, unit) => {
    ChannelView(id, unit, draft.value_of(id), draft.tolerance_of(id), draft.points_of(id))
  })
}

pub fn of_calibration(saved: Calibration) -> List<ChannelView> {
  saved.layout.units.value.map((id, unit) => {
    value = saved.values.value.get(id) else panic("a saved channel has a value")
    ChannelView(id, unit, value, saved.tolerances.value.get(id), saved.points_of(id))
  })
}
