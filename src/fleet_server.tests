import ./units { day, hour }

// The server gives these replies in turn.
fn fetched(bodies: [Str]) -> List<Ship> {
  var http = web.FakeHttp { replies: bodies.map(body => web.reply(200, body)) }
  with Http = edit http {
    FleetServer { client: api.client("https://fleet.example", none) }.ships()
  }
}

fn refusal(bodies: [Str]) -> Text {
  _ = fetched(bodies) catch e { return e.operator_message() }
  "accepted"
}

const one_ship =
  `{"ships": [{"name": "Alba", "engines": [{"name": "main", "hours_per_day_in_port": 1.5}]}]}`

test "a ship is read with its readings and its calls, in UTC" {
  ships = fetched([
    one_ship,
    `{"readings": [{"at": "1970-01-01T03:00:00+02:00", "counter": "A", "hours": 10.25}]}`,
    `{"calls": [{"port": "Hull", "arrives": "1970-01-02T00:00:00Z", "departs": "1970-01-03T00:00:00Z", "services": ["pump"]}]}`,
  ])
  readings: List<Reading> = [Reading { at: hour, counter: "A", shown: 36_900 }]
  expect ships == [
    Ship {
      name: "Alba",
      engines: [Engine { name: "main", duty: Duty { at_sea: day, in_port: 5400 }, readings }],
      calls: [Call { port: "Hull", stay: Period { start: day, end: 2 * day }, services: ["pump"] }],
    },
  ]
}

test "a rate that's null is taken as not given" {
  field = each("hours_per_day_at_sea", "hours_per_day_in_port")
  fleet = one_ship.replace("hours_per_day_in_port", field).replace("1.5", "null")
  ships = fetched([fleet, `{"readings": []}`, `{"calls": []}`])
  expect ships[0].engines[0].duty == Duty { at_sea: day, in_port: day }
}

test "names that could be mixed up are refused" {
  expect refusal([`{"ships": [{"name": "A", "engines": []}, {"name": "A", "engines": []}]}`])
    .contains("two ships have the same name")
  expect refusal([`{"ships": [{"name": "A", "engines": [{"name": "1"}, {"name": "1"}]}]}`])
    .contains("two engines have the same name")
}

test "values that are out of range are refused" {
  expect refusal([one_ship.replace("1.5", "24.5")]).contains("hours_per_day_in_port")

  reading = `{"readings": [{"at": "1970-01-01T00:00:00Z", "counter": "A", "hours": -1}]}`
  expect refusal([one_ship, reading]).contains("readings[0].hours")

  call = `{"calls": [{"port": "Hull", "arrives": "1970-01-02T00:00:00Z", "departs": "1970-01-01T00:00:00Z", "services": []}]}`
  expect refusal([one_ship, `{"readings": []}`, call]).contains("departs before it arrives")
}
