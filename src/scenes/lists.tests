// The pages of the lists of devices, drafts and calibrations.
import json
import server/scenarios { TestClient }
import /src/main { with_server }
import ./helpers/replies { path_of }
import ./helpers/requests { add_technician, report, save, start_draft }
import ./helpers/samples { draft_with }

with main

// Follows `next` to the end, and returns each page as one field of each of its items. `path` has a
// query, even if that's empty.
fn pages(client: TestClient, path: Str, field: Str) -> List<List<Text>> {
  var found = List<List<Text>>(), reply = client.get(path)
  loop {
    items = json.parse(reply.body) catch _ { panic("a page is JSON") }
    found.push(items.at("items").items().map(item => item.at(field).json()))
    next = items.at("next").opt_text() else return found
    expect found.size < 200
    reply = client.get("{path}&after={next}")
  }
}

type Listing = devices | drafts | calibrations

test "the pages of a list give each item once, in order" {
  listing = each(Listing.all)
  with_server(() => {
    (ann, bo) = (add_technician("ann"), add_technician("bo"))
    for serial in ["DL-1", "DL-2"] { _ = report(ann, 1, "", serial) }

    // Ann's and DL-1's rows are mixed in with others, and their ids go from one digit to three.
    var wanted = List<Text>()
    match listing {
      :devices => {
        odd = ["a b", "a&after=b", "a/b", "a+b", "a%", "a\"", "A", "é"]
        serials = odd.map(serial => copy serial) + List.filled_by(92, n => "unit-{n}")
        for serial in serials { _ = report(ann, 1, "", serial.percent_encode()) }
        wanted = (serials + ["DL-1", "DL-2"]).sorted().map(serial => json.quote(serial))
      }
      :drafts => for n in 0..102 {
        if n % 25 == 0 { expect start_draft(bo).status() == 201 }
        wanted.push(start_draft(ann).json_at("id"))
      }
      :calibrations => for n in 0..102 {
        if n % 25 == 0 { _ = save(bo, path_of(start_draft(bo, "DL-2"))) }

        wanted.insert(0, save(ann, path_of(start_draft(ann))).json_at("id"))
      }
    }

    (path, field) = match listing {
      :devices => ("/devices?", "serial")
      :drafts => ("/drafts?", "id")
      :calibrations => ("/devices/DL-1/calibrations?", "id")
    }

    expect pages(ann, path, field) == [copy wanted[..100], copy wanted[100..]]
    for limit in [1, 7, 51] {
      expect pages(ann, "{path}limit={limit}", field) == wanted.chunks(limit).map(page => copy page)
    }

    for query in ["limit=0", "limit=101", "after=made-up"] {
      expect ann.get("{path}{query}").status() == 400
    }
  })
}

test "a draft that's saved between two pages makes the list skip no other" {
  with_server(() => {
    ann = add_technician("ann")
    paths = List.filled_by(3, _ => draft_with(ann, "a:mV", "a=1/2"))
    next = ann.get("/drafts?limit=2").text_at("next")
    expect save(ann, paths[0]).status() == 201 and save(ann, paths[1]).status() == 201
    rest = ann.get("/drafts?limit=2&after={next}")
    expect rest.int_at("items.size") == 1 and "/drafts/{rest.int_at("items.0.id")}" == paths[2]
  })
}
