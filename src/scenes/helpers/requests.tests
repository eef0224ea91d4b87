// The requests that a bench sends. They're for the device DL-1, unless they're given another
// serial.
import json
import server/scenarios { Reply, TestClient, anonymous, as_user, kill, start }
import ./replies { sheet }

pub fn keyed(client: TestClient, key: Str = "once") -> TestClient {
  client.with_header("idempotency-key", key)
}

// ## Accounts

pub fn credentials(name: Str, password: Str) -> Text {
  json.object().put("name", name).put("password", password).finish()
}

pub fn try_login(name: Str, password: Str) -> Reply {
  anonymous().post("/login", credentials(name, password))
}

// Each call begins a session of its own, as at another bench.
pub fn log_in(name: Str) -> TestClient {
  as_user(name).with_login(try_login(name, "secret of {name}"))
}

pub fn try_change(client: TestClient, password: Str, new_password: Str) -> Reply {
  change = json.object().put("password", password).put("new_password", new_password)
  client.post("/password", change.finish())
}

// The password that the admin gives each new account.
pub const handed_out = "from the admin"

pub fn log_in_as_given(name: Str) -> TestClient {
  as_user(name).with_login(try_login(name, handed_out))
}

// Adds an account, and signs in without changing its password.
pub fn add_newcomer(name: Str) -> TestClient {
  expect log_in("admin").post("/technicians", credentials(name, handed_out)).status() == 201
  log_in_as_given(name)
}

pub fn add_technician(name: Str) -> TestClient {
  as_user(name).with_login(try_change(add_newcomer(name), handed_out, "secret of {name}"))
}

// Restarts the server with another admin's name and password.
pub fn add_admin(name: Str) -> TestClient {
  kill()
  start(["ADMIN_NAME={name}", "ADMIN_PASSWORD=secret of {name}"])
  log_in(name)
}

pub fn close(client: TestClient, name: Str) -> Reply {
  client.post("/technicians/{name}/close", "")
}

pub fn reopen(client: TestClient, name: Str) -> Reply {
  client.post("/technicians/{name}/reopen", "")
}

// ## Devices

// `channels` is like "a:mV b:K".
pub fn layout_json(version: Int, channels: Str) -> Text {
  items = channels.words().map(channel => {
    (id, unit) = channel.cut(':')
    json.object().put("id", id).put("unit", unit else "").finish()
  })

  `{"version":` + "{version}" + `,"channels":[` + items.join(",") + "]}"
}

pub fn report(client: TestClient, version: Int, channels: Str, serial: Str = "DL-1") -> Reply {
  client.put("/devices/{serial}/layout", layout_json(version, channels))
}

pub fn correct(
  client: TestClient,
  replaces: Int,
  version: Int,
  channels: Str,
  serial: Str = "DL-1",
) -> Reply {
  body = `{"replaces":` + "{replaces}," + layout_json(version, channels)[1..]
  client.post("/devices/{serial}/correction", body)
}

pub fn layout_of(client: TestClient) -> Text { client.get("/devices/DL-1/layout").body }

// ## Writing to a draft

// `from` is sent as `tolerances_from`. It's a draft's path, or else just the JSON to send as its
// id.
pub fn start_draft(client: TestClient, serial: Str = "DL-1", from: Str? = none) -> Reply {
  var members = "\"device\":{json.quote(serial)}"
  if from is some(earlier) {
    members.add(",\"tolerances_from\":{earlier.trim_prefix("/drafts/")}")
  }

  client.post("/drafts", "\{{members}}")
}

// `pairs` is like "(1,0)(5,2)", where each is a reference and its reading.
pub fn points_json(pairs: Str) -> Text {
  objects = pairs.replace(",", `,"reading":`).replace("(", `{"reference":`).replace(")", "},")
  "[{objects.trim_suffix(",")}]"
}

// Turns words like "a=…" into an object, which has a member for each.
pub fn by_channel(words: Str, to_json: fn(Str) -> Text) -> Text {
  members = words.words().map(word => {
    (id, given) = word.cut('=')
    "{json.quote(id)}:{to_json(given else "")}"
  })

  "\{{members.join(",")}}"
}

pub fn entry_json(entry: Str) -> Text {
  if entry.cut('>') is (seen, some(points)) {
    return "\{\"points\":{points_json(points)},\"replaces\":{points_json(seen)}}"
  }

  if entry.starts_with("(") { return "\{\"points\":{points_json(entry)}}" }
  match entry.cut('/') {
    (offset, some(gain)) => "\{\"offset\":{offset},\"gain\":{gain}}"
    (other, none) => other
  }
}

// `values` is like "a=0.5/2 b=null c=(1,0)(5,2)", which gives a an offset and a gain, clears b, and
// gives c points. "c=(1,0)>(5,2)" replaces c's points, and says that the bench saw just (1,0).
pub fn enter(client: TestClient, draft: Str, version: Int, values: Str) -> Reply {
  client.patch(draft, "\{\"layout_version\":{version},\"values\":{by_channel(values, entry_json)}}")
}

// `tolerances` is like "a=0.5 b=null". Any `values` are sent with them.
pub fn tolerate(
  client: TestClient,
  draft: Str,
  version: Int,
  tolerances: Str,
  values: Str? = none,
) -> Reply {
  var body = "\{\"layout_version\":{version}"
  if values is some(given) { body.add(",\"values\":{by_channel(given, entry_json)}") }
  client.patch(draft, "{body},\"tolerances\":{by_channel(tolerances, number => copy number)}}")
}

// `points` is like "a=(1,0) b=(5,2)(12,4)".
pub fn add_points(client: TestClient, draft: Str, version: Int, points: Str) -> Reply {
  body = "\{\"layout_version\":{version},\"points\":{by_channel(points, points_json)}}"
  client.post("{draft}/points", body)
}

// `from` and `to` are the versions that `drop` is for.
pub fn rebase(
  client: TestClient,
  draft: Str,
  drop: [Str] = [],
  from: Int = 1,
  to: Int = 2,
) -> Reply {
  body =
    json.object().put("drop", drop).put("layout_version", from).put("device_layout_version", to)
  client.post("{draft}/rebase", body.finish())
}

pub fn save(client: TestClient, draft: Str) -> Reply { client.post("{draft}/save", "") }

// ## Reading drafts and calibrations

pub fn count_saved(client: TestClient) -> Int {
  client.get("/devices/DL-1/calibrations").int_at("items.size")
}

// Returns the sheet of each of the caller's drafts, and then that of each calibration.
pub fn all_sheets(client: TestClient) -> List<Text> {
  var sheets = List<Text>()
  for (list, kind) in [("/drafts", "drafts"), ("/devices/DL-1/calibrations", "calibrations")] {
    listed = client.get(list)
    for index in 0..listed.int_at("items.size") {
      sheets.push("{kind} {sheet(client.get("/{kind}/{listed.int_at("items.{index}.id")}"))}")
    }
  }

  sheets
}
