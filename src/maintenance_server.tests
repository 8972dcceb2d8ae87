import ./units { day, hour, time_text }

fn server() -> MaintenanceServer {
  MaintenanceServer { client: api.client("https://parts.example", none) }
}

fn parts_from(items: Str) -> List<Part> {
  var http = web.FakeHttp { replies: [web.reply(200, "\{\"parts\": [{items}]\}")] }
  with Http = edit http { server().parts() }
}

fn swaps_from(items: Str) -> List<Swap> {
  var http = web.FakeHttp { replies: [web.reply(200, "\{\"swaps\": [{items}]\}")] }
  with Http = edit http { server().swaps() }
}

fn refusal(ask: fn() fails error.Error) -> Text {
  ask() catch e { return e.operator_message() }
  "accepted"
}

const pump = `{"serial": "P1", "kind": "pump", "overhauled": "1970-01-02T00:00:00Z", "work_hours": 2.5, "hour_limit": 800}`
const fitting = `{"at": "1970-01-02T00:00:00Z", "ship": "Alba", "engine": "main", "removed": null, "fitted": "P1"}`

test "parts and swaps are read" {
  work = Work { kind: "pump", length: 9000 }
  expect parts_from(pump)
    == [Part { serial: "P1", work, overhauled: day, hour_limit: 800 * hour, month_limit: none }]

  engine = EngineId { ship: "Alba", engine: "main" }
  expect swaps_from(fitting) == [Swap { at: day, engine, removed: none, fitted: "P1" }]
}

test "an optional field that's null is the same as one that's left out" {
  by_months = pump.replace("hour_limit", "month_limit")
  expect parts_from(pump.replace("800", `800, "month_limit": null`)) == parts_from(pump)
  expect parts_from(by_months.replace("800", `800, "hour_limit": null`)) == parts_from(by_months)

  (field, other) = each(("removed", "fitted"), ("fitted", "removed"))
  swap = fitting.replace(`"removed": null, "fitted"`, "\"{other}\"")
  expect swaps_from(swap.replace(`"P1"`, "\"P1\", \"{field}\": null")) == swaps_from(swap)
}

test "a month limit goes by the overhaul's date in UTC" {
  local = pump.replace("1970-01-02T00:00:00Z", "2026-02-28T22:00:00-05:00")
  due = parts_from(local.replace(`"hour_limit": 800`, `"month_limit": 11`))[0].calendar_due()
  expect due.map(at => time_text(at)) == "2027-02-01 03:00"
}

test "parts that can't be told apart or never fall due are refused" {
  (items, reason) = each(
    ("{pump}, {pump}", "two parts have the same serial"),
    (pump.replace("hour_limit", "hours_limit"), "the part has no limit"),
    (pump.replace("800", "0"), "parts[0].hour_limit"),
    (pump.replace("800", "1e30"), "parts[0].hour_limit"),
  )
  expect refusal(() => { _ = parts_from(items) }).contains(reason)
}

test "a swap of nothing is refused" {
  expect refusal(() => { _ = swaps_from(fitting.replace("fitted", "fit")) })
    .contains("names no part")
}
