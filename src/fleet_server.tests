import ./units { day, hour }

// The server gives these replies in turn.
fn fetched(bodies: [Str]) -> List<Ship> {
  var http = web.FakeHttp { replies: bodies.map(body => web.reply(200, body)) }
  with Http = edit http {
    FleetServer { client: api.client("https://fleet.example", none) }.ships()
  }
}

fn refusal(bodies: [Str]) -> Text {
  _ = fetched(bodies) catch e { return e.operator_message() }
  "accepted"
}

const one_ship =
  `{"ships": [{"name": "Alba", "engines": [{"name": "main", "hours_per_day_in_port": 1.5}]}]}`

test "a ship is read with its readings and its calls, in UTC" {
  ships = fetched([
    one_ship,
    `{"readings": [{"at": "1970-01-01T03:00:00+02:00", "counter": "A", "hours": 10.25}]}`,
    `{"calls": [{"port": "Hull", "arrives": "1970-01-02T00:00:00Z", "departs": "1970-01-03T00:00:00Z", "services": ["pump"]}]}`,
  ])
  readings: List<Reading> = [Reading { at: hour, counter: "A", shown: 36_900 }]
  expect ships == [
    Ship {
      name: "Alba",
      engines: [Engine { name: "main", duty: Duty { at_sea: day, in_port: 5400 }, readings }],
      calls: [Call { port: "Hull", stay: Period { start: day, end: 2 * day }, services: ["pump"] }],
    },
  ]
}

test "a rate that's null is taken as not given" {
  field = each("hours_per_day_at_sea", "hours_per_day_in_port")
  fleet = one_ship.replace("hours_per_day_in_port", field).replace("1.5", "null")
  ships = fetched([fleet, `{"readings": []}`, `{"calls": []}`])
  expect ships[0].engines[0].duty == Duty { at_sea: day, in_port: day }
}

test "names that could be mixed up are refused" {
  expect refusal([`{"ships": [{"name": "A", "engines": []}, {"name": "A", "engines": []}]}`])
    .contains("two ships have the same name")
  expect refusal([`{"ships": [{"name": "A", "engines": [{"name": "1"}, {"name": "1"}]}]}`])
    .contains("two engines have the same name")
}

test "values that are out of range are refused" {
  expect refusal([one_ship.replace("1.5", "24.5")]).contains("hours_per_day_in_port")

  reading = `{"readings": [{"at": "1970-01-01T00:00:00Z", "counter": "A", "hours": -1}]}`
  expect refusal([one_ship, reading]).contains("readings[0].hours")

  call = `{"calls": [{"port": "Hull", "arrives": "1970-01-02T00:00:00Z", "departs": "1970-01-01T00:00:00Z", "services": []}]}`
  expect refusal([one_ship, `{"readings": []}`, call]).contains("departs before it arrives")
}

// ## Workshop hours

fn cork(extra: Str = "") -> Text {
  times = `"arrives": "1970-01-02T00:00:00Z", "departs": "1970-01-03T00:00:00Z"`
  "\{\"port\": \"Cork\", {times}, \"services\": [\"pump\"]{extra}\}"
}

fn cork_with(hours: Str) -> Text { cork(", \"workshop_hours\": {hours}") }

fn plan_of(calls: [Text]) -> Text { "\{\"calls\": [{calls.join(", ")}]\}" }

fn limits_of(calls: [Text]) -> List<Int?> {
  ships = fetched([one_ship, `{"readings": []}`, plan_of(calls)])
  ships[0].calls.map(call => call.workshop_limit.map(limit => Int(limit)))
}

fn refusal_of(calls: [Text]) -> Text { refusal([one_ship, `{"readings": []}`, plan_of(calls)]) }

test "workshop hours may be zero, and there's no limit if they're null or left out" {
  expect limits_of([cork_with("15.99")]) == [16 * hour - 36]
  expect limits_of([cork_with("0")]) == [0]
  expect limits_of([each(cork_with("null"), cork())]) == [none]
}

test "workshop hours are written like other hours" {
  expect refusal_of([cork_with(each("-1", "8.125"))]).contains("calls[0].workshop_hours")
}

test "a call can't be sent twice if either copy has a limit" {
  other = each(
    cork(),
    cork_with("8"),
    cork_with("0"),
    cork().replace("pump", "injector"),
    cork().replace("02T00:00:00Z", "02T01:00:00+01:00"),
    cork().replace("03T00:00:00Z", "03T00:00:00.5Z"),
  )
  calls: List<Text> = [cork_with("8"), cork().replace("Cork", "Vigo"), other]
  expect refusal_of(each(calls, calls.reversed())).contains("listed twice")
}

test "it can be sent twice with no limit, and calls at two ports may each have one" {
  expect limits_of([cork(), cork_with("null")]) == [none, none]
  expect limits_of([cork_with("8"), cork_with("1").replace("Cork", "Cobh")]) == [8 * hour, hour]
}

test "calls that overlap are refused, however little they differ" {
  (part, other) = each(("02T00:00:00", "02T00:00:01"), ("03T00", "03T01"))
  expect refusal_of([cork_with("8"), cork_with("1").replace(part, other)])
    == "the voyage plan of Alba: a call at Cork with workshop hours is listed twice, or overlaps another there"
}

test "a call that takes no time clashes with its copy, and with a call that it's strictly within" {
  on_arrival = cork_with("8").replace("03T00", "02T00")
  expect refusal_of([on_arrival, on_arrival]).contains("listed twice")
  expect refusal_of([cork(), on_arrival.replace("02T00", "02T01")]).contains("overlaps")
  expect refusal_of([cork(), on_arrival, on_arrival.replace("02T00", "03T00")]) == "accepted"
}

test "an overlap is found with other calls between the two" {
  short = cork().replace("02T00", "02T01").replace("03T00", "02T02")
  limited = cork_with("8").replace("02T00", "02T03")
  expect refusal_of([limited, short, cork()]).contains("overlaps")
}
