// These tests run the real main against two fake servers. Each begins on 2027-03-01 at 09:00 UTC.
import server/scenarios {
  Behavior, FakeResponse, PeerRequest, Peers, checkpoint, peer_address, run_command, set_peer,
  set_peer_behavior,
}

with scenarios

const ships_body =
  `{"ships": [{"name": "MV Alba", "engines": [{"name": "main", "hours_per_day_in_port": 0}]}]}`

// The engine ran for 300 hours on the old counter and 100 on the new, and was last read a day ago.
const readings_body = `
  {"readings": [
    {"at": "2027-02-28T09:00:00Z", "counter": "new", "hours": 100},
    {"at": "2027-02-01T00:00:00Z", "counter": "old", "hours": 9000},
    {"at": "2027-02-20T00:00:00Z", "counter": "new", "hours": 0},
    {"at": "2027-02-20T00:00:00Z", "counter": "old", "hours": 9300}
  ]}
  `

const voyage_body = `
  {"calls": [
    {"port": "Hull", "arrives": "2027-03-03T09:00:00Z", "departs": "2027-03-04T09:00:00Z", "services": ["pump"]},
    {"port": "Oslo", "arrives": "2027-03-06T09:00:00Z", "departs": "2027-03-07T09:00:00Z", "services": ["pump"]},
    {"port": "Riga", "arrives": "2027-03-12T09:00:00Z", "departs": "2027-03-13T09:00:00Z", "services": ["pump"]}
  ]}
  `

const parts_body = `
  {"parts": [
    {"serial": "P1", "kind": "pump", "overhauled": "2027-01-01T00:00:00Z", "work_hours": 8, "hour_limit": 544},
    {"serial": "J1", "kind": "injector", "overhauled": "2027-01-01T00:00:00Z", "work_hours": 2, "hour_limit": 4000},
    {"serial": "J2", "kind": "injector", "overhauled": "2026-05-01T00:00:00Z", "work_hours": 2, "month_limit": 12}
  ]}
  `

const swaps_body = `
  {"swaps": [
    {"at": "2027-02-22T00:00:00Z", "ship": "MV Alba", "engine": "main", "removed": "J1", "fitted": "J2"},
    {"at": "2027-02-01T00:00:00Z", "ship": "MV Alba", "engine": "main", "fitted": "P1"},
    {"at": "2027-02-01T00:00:00Z", "ship": "MV Alba", "engine": "main", "fitted": "J1"}
  ]}
  `

// P1 has 120 hours left, which is five days at sea, with two more in port.
const sections = """
  MV Alba at Oslo, 2027-03-06 09:00 to 2027-03-07 09:00
    Serial  Kind  Hours  Limit  Due                       Engine        Last reading
    P1      pump  424.0  544.0  2027-03-08 09:00 (hours)  MV Alba/main  2027-02-28 09:00

  Due after the voyage plan
    Serial  Kind      Hours  Limit  Due                          Engine        Last reading
    J2      injector  124.0      -  2027-05-01 00:00 (calendar)  MV Alba/main  2027-02-28 09:00

  In storage
    Serial  Kind      Hours   Limit  Due
    J1      injector  348.0  4000.0  not while idle

  """

shared type Servers { ships: Text = ships_body }

// It has no engines or calls.
fn Servers.add_cara(edit self) {
  @ships = @ships.replace(`"ships": [`, `"ships": [{"name": "Cara", "engines": []}, `)
}

Servers is Peers {
  fn respond(edit self, request: PeerRequest) -> FakeResponse {
    // A server only ever sees its own token, and nothing is written to it.
    expect request.route[0] == "GET"
    token = request.header("authorization") else return FakeResponse { status: 401 }
    expect token == "Bearer placeholder-{request.peer}"

    match (request.peer[..], request.route[1..]) {
      ("fleet", ["ships"]) => FakeResponse { body: @ships }
      ("fleet", ["ships", "MV Alba", "engines", "main", "readings"]) => FakeResponse {
        body: readings_body,
      }
      ("fleet", ["ships", "MV Alba", "voyage"]) => FakeResponse { body: voyage_body }
      ("fleet", ["ships", "Cara", "voyage"]) => FakeResponse { body: `{"calls": []}` }
      ("maintenance", ["parts"]) => FakeResponse { body: parts_body }
      ("maintenance", ["swaps"]) => FakeResponse { body: swaps_body }
      else => FakeResponse { status: 404 }
    }
  }
}

with Peers = Servers {}

fn with_servers(without: Str = "nothing", scene: fn()) {
  variables: [Str] = [
    "FLEET_URL={peer_address("fleet")}",
    "FLEET_TOKEN=placeholder-fleet",
    "MAINTENANCE_URL={peer_address("maintenance")}",
    "MAINTENANCE_TOKEN=placeholder-maintenance",
  ]
  kept = variables.filter(variable => not variable.starts_with(without))
  scenarios.run(main, autostart: false, settings: kept, scene)
}

test "the work is listed under the last port before the limit" {
  with_servers(() => {
    run = run_command("")
    expect run.exit_code == 0 and run.stderr == ""
    expect run.stdout
      == "Forecast at 2027-03-01 09:00. Times are UTC, and hours are the highest possible.\n\n{sections}"
  })
}

test "a mistyped reading is listed once, and changes nothing else" {
  slip = `{"at": "2027-02-10T00:00:00Z", "counter": "old", "hours": 915}`
  body = readings_body.replace("[", "[{slip}, {slip},")
  with_servers(() => {
    set_peer_behavior("fleet", Behavior { path: "/ships/MV%20Alba/engines/main/readings", body })
    run = run_command("")
    expect run.exit_code == 0
    expect run.stdout.lines()[2..]
      == sections.lines() + [
        "",
        "Records to check",
        "  Engine        Problem",
        "  MV Alba/main  counter old read 915.0 at 2027-02-10 00:00, which is less than before",
      ]
  })
}

test "a counter in doubt is flagged above the same rows, and the exit code is 1" {
  high = `{"at": "2027-03-01T00:00:00Z", "counter": "new", "hours": 1100}`
  body = readings_body.replace("[", "[{high},")
  with_servers(() => {
    set_peer_behavior("fleet", Behavior { path: "/ships/MV%20Alba/engines/main/readings", body })
    run = run_command("")
    expect run.exit_code == 1
    expect run.stdout.lines()[2..]
      == [
        "FLAGGED: hours in doubt",
        "  Engine        Counter  Reading                     Parts",
        "  MV Alba/main  new      1100.0 at 2027-03-01 00:00  J1, J2, P1",
        "",
      ]
        + sections.lines()
        + [
          "",
          "Records to check",
          "  Engine        Problem",
          "  MV Alba/main  counter new read 1100.0 at 2027-03-01 00:00, a gain of more hours than had passed",
        ]
  })
}

test "a wider margin takes in a job that no port can do, which is flagged" {
  with_servers(() => {
    run = run_command("--margin 60")
    expect run.exit_code == 1
    expect run.stdout.lines()[2] == "FLAGGED: no suitable port before the limit"
    expect run.stdout.lines()[4].starts_with("  J2 ")
      and run.stdout.lines()[4].ends_with("none planned")
  })
}

// Gives the calls at Hull and Oslo these workshop hours.
fn set_workshop_hours(hull: Str, oslo: Str) {
  body = voyage_body
    .replace(`"Hull",`, "\"Hull\", \"workshop_hours\": {hull},")
    .replace(`"Oslo",`, "\"Oslo\", \"workshop_hours\": {oslo},")
  set_peer_behavior("fleet", Behavior { path: "/ships/MV%20Alba/voyage", body })
}

test "a job is brought forward from a full call, and the exit code is still 0" {
  with_servers(() => {
    set_workshop_hours("null", "7.99")
    run = run_command("")
    expect run.exit_code == 0
    expect run.stdout.lines()[2..]
      == [
        "MV Alba at Hull, 2027-03-03 09:00 to 2027-03-04 09:00",
        "  Serial  Kind  Hours  Limit  Due                       Engine        Last reading      Moved from",
        "  P1      pump  424.0  544.0  2027-03-08 09:00 (hours)  MV Alba/main  2027-02-28 09:00  Oslo, 2027-03-06 09:00 to 2027-03-07 09:00",
        "",
        "Workshop hours",
        "  Ship     Call                                        Offered  Booked  Held  Free  Wanted",
        "  MV Alba  Oslo, 2027-03-06 09:00 to 2027-03-07 09:00     7.99    0.00  0.00  7.99    8.00",
      ] + sections.lines()[3..]
  })
}

test "a job with no room is flagged, and the exit code is 1" {
  with_servers(() => {
    set_workshop_hours("0", "7.99")
    run = run_command("")
    expect run.exit_code == 1
    expect run.stdout.lines()[2] == "FLAGGED: no room before the limit"
    expect run.stdout.lines()[4].starts_with("  P1 ")
      and run.stdout.lines()[4].ends_with("Riga, 2027-03-12 09:00 to 2027-03-13 09:00")
  })
}

test "workshop hours that are invalid give no report" {
  with_servers(() => {
    set_workshop_hours("8", each("-1", "8.125"))
    run = run_command("")
    expect run.exit_code == 3 and run.stdout == "" and run.stderr.contains("workshop_hours")
  })
}

test "a call that's sent twice changes nothing, unless a copy has a limit" {
  oslo = voyage_body.lines().first_where(line => line.contains("Oslo")) else panic("it's there")
  limited = oslo.replace(`"Oslo",`, `"Oslo", "workshop_hours": 8,`)
  with_servers(() => {
    path = "/ships/MV%20Alba/voyage"
    set_peer_behavior("fleet", Behavior { path, body: voyage_body.replace(oslo, oslo + oslo) })
    accepted = run_command("")
    expect accepted.exit_code == 0 and accepted.stdout.lines()[2..] == sections.lines()

    copies = each(oslo + limited, limited + oslo, limited + limited)
    set_peer_behavior("fleet", Behavior { path, body: voyage_body.replace(oslo, copies) })
    run = run_command("")
    expect run.exit_code == 3 and run.stdout == "" and run.stderr.contains("listed twice")
  })
}

// So many hours after the test begins.
fn hour_text(hours: Int) -> Text { "{Moment.from_seconds(1_803_891_600) + 1h * hours}" }

fn day_at(port: Str, arrives: Int, workshop_hours: Str) -> Text {
  `{"port": "PORT", "arrives": "FROM", "departs": "UNTIL", "services": ["pump"], "workshop_hours": HOURS}`
    .replace("PORT", port)
    .replace("FROM", hour_text(arrives))
    .replace("UNTIL", hour_text(arrives + 24))
    .replace("HOURS", workshop_hours)
}

// The ship has just these calls, and two new pumps that are due after both.
fn set_two_calls(first: Str, second: Str) {
  pump = `{"serial": "P1", "kind": "pump", "overhauled": "2027-03-01T09:00:00Z", "work_hours": 8, "hour_limit": 250}`
  fitting = `{"at": "2027-03-01T09:00:00Z", "ship": "MV Alba", "engine": "main", "fitted": "P1"}`
  parts = "\{\"parts\": [{pump}, {pump.replace("P1", "P2")}]\}"
  swaps = "\{\"swaps\": [{fitting}, {fitting.replace("P1", "P2")}]\}"
  calls = "\{\"calls\": [{first}, {second}]\}"
  set_peer_behavior("maintenance", Behavior { path: "/parts", body: parts })
  set_peer_behavior("maintenance", Behavior { path: "/swaps", body: swaps })
  set_peer_behavior("fleet", Behavior { path: "/ships/MV%20Alba/voyage", body: calls })
}

test "a call that's sent again with a new time gives no report, if either copy has a limit" {
  (first, second) = each(("8", "8"), ("8", "null"), ("null", "8"))
  with_servers(() => {
    set_two_calls(day_at("Cork", 200, first), day_at("Cork", 201, second))
    run = run_command("")
    expect run.exit_code == 3 and run.stdout == ""
    expect run.stderr.contains("MV Alba") and run.stderr.contains("Cork")
  })
}

test "both jobs are booked if the calls have no limit, are at two ports or don't overlap" {
  (port, arrives, hours) = each(("Cork", 201, "null"), ("Cobh", 201, "8"), ("Cork", 224, "8"))
  with_servers(() => {
    set_two_calls(day_at("Cork", 200, hours), day_at(port, arrives, hours))
    run = run_command("")
    expect run.exit_code == 0
    booked = run.stdout.split_text("\n\n").filter(section => section.starts_with("MV Alba at "))
    expect booked.sum(section => section.count(" pump ")) == 2
  })
}

test "a misspelled limit is ignored like any unknown field" {
  since = hour_text(-300)
  parts = `{"parts": [{"serial": "P1", "kind": "pump", "overhauled": "SINCE", "work_hours": 8, "hours_limit": 450, "month_limit": 60}]}`
  swaps = `{"swaps": [{"at": "SINCE", "ship": "MV Alba", "engine": "main", "fitted": "P1"}]}`
  with_servers(() => {
    set_peer_behavior("maintenance", Behavior {
      path: "/parts",
      body: parts.replace("SINCE", since),
    })

    set_peer_behavior("maintenance", Behavior {
      path: "/swaps",
      body: swaps.replace("SINCE", since),
    })

    path = "/ships/MV%20Alba/engines/main/readings"
    set_peer_behavior("fleet", Behavior { path, body: `{"readings": []}` })
    run = run_command("")
    expect run.exit_code == 0
    expect run.stdout.lines()[2..] == [
      "Due after the voyage plan",
      "  Serial  Kind  Hours  Limit  Due                          Engine        Last reading",
      "  P1      pump  300.0      -  2032-02-16 21:00 (calendar)  MV Alba/main  none",
    ]
  })
}

fn opening_for(ship: Str) -> Text {
  "Forecast for {ship} at 2027-03-01 09:00. Times are UTC, and hours are the highest possible.\n"
}

test "one ship's report names it, and leaves out storage" {
  with_servers(() => {
    run = run_command(`--ship "MV Alba"`)
    expect run.exit_code == 0 and run.stderr == ""
    expect run.stdout == "{opening_for("MV Alba")}\n{sections.cut_text("\nIn storage").0}"
  })
}

test "a ship's exit code tells of its own flags, with a margin before or after its name" {
  options = each("--ship NAME --margin 60", "--margin 60 --ship NAME")
  with_servers(() => {
    Peers.add_cara()
    alba = run_command(options.replace("NAME", `"MV Alba"`))
    expect alba.exit_code == 1
    expect alba.stdout.lines()[2] == "FLAGGED: no suitable port before the limit"

    cara = run_command(options.replace("NAME", "Cara"))
    expect cara.exit_code == 0 and cara.stdout == opening_for("Cara")
  })
}

test "a ship that isn't in the fleet is named, and gets no report" {
  name = each("Zeta", "mv alba", "Alba", "MV Alba ", "Ægir", "")
  with_servers(() => {
    run = run_command("--ship \"{name}\"")
    expect run.exit_code == 2 and run.stdout == ""
    expect run.stderr.contains("the fleet has no ship named") and run.stderr.contains(name)
  })
}

test "nor does a ship that only the swaps name" {
  with_servers(() => {
    body = swaps_body.replace("MV Alba", "Sold")
    set_peer_behavior("maintenance", Behavior { path: "/swaps", body })
    run = run_command("--ship Sold")
    expect run.exit_code == 2 and run.stdout == ""
  })
}

test "--ship needs a name, as the help says" {
  with_servers(() => {
    run = run_command(each("--ship", "--ship --margin 60"))
    expect run.exit_code == 2 and run.stdout == ""
    expect run_command("--help").stdout.contains("--ship NAME")
  })
}

test "an option that's given twice is named, and there's no report" {
  (options, name) = each(
    (`--ship "MV Alba" --ship Cara`, "--ship"),
    (`--ship "MV Alba" --ship "MV Alba"`, "--ship"),
    ("--margin 100 --margin 0", "--margin"),
    ("--margin=30 --ship Cara --margin 30", "--margin"),
  )
  with_servers(() => {
    Peers.add_cara()
    run = run_command(options)
    expect run.exit_code == 2 and run.stdout == ""
    expect run.stderr.contains("{name} was given twice")
  })
}

test "a server that can't be read gives 3, whether or not the fleet has the ship" {
  with_servers(() => {
    set_peer_behavior("maintenance", Behavior { path: "/swaps", response: :status(404) })
    run = run_command(each(`--ship "MV Alba"`, "--ship Zeta"))
    expect run.exit_code == 3 and run.stdout == ""
  })
}

test "a missing address is named" {
  name = each("FLEET_URL", "MAINTENANCE_URL")
  with_servers(without: name, () => {
    run = run_command("")
    expect run.exit_code == 2 and run.stderr.contains("{name} isn't set")
  })
}

test "a token isn't sent to another machine over plain http" {
  settings: [Str] = [
    "FLEET_URL=http://fleet.example",
    "FLEET_TOKEN=placeholder-fleet",
    "MAINTENANCE_URL={peer_address("maintenance")}",
  ]
  scenarios.run(main, autostart: false, settings: settings, () => {
    run = run_command("")
    expect run.exit_code == 2 and run.stdout == ""
    expect run.stderr.contains("FLEET_TOKEN") and run.stderr.contains("https")
  })
}

test "with no token set, the call is made without one" {
  with_servers(without: each("FLEET_TOKEN", "MAINTENANCE_TOKEN"), () => {
    run = run_command("")
    expect run.exit_code == 3 and run.stderr.contains("401")
  })
}

test "if any one answer is missing or malformed, there's no report" {
  (peer, path) = each(
    ("fleet", "/ships"),
    ("fleet", "/ships/MV%20Alba/engines/main/readings"),
    ("fleet", "/ships/MV%20Alba/voyage"),
    ("maintenance", "/parts"),
    ("maintenance", "/swaps"),
  )
  behavior = each(Behavior { path, response: :status(404) }, Behavior { path, body: "\{\}" })
  with_servers(() => {
    set_peer_behavior(peer, behavior)
    run = run_command("")
    expect run.exit_code == 3 and run.stdout == ""
    expect run.stderr.contains("can't read the {peer} server")
  })
}

test "a bad answer is traced to its ship" {
  (path, subject) = each(
    ("/ships/MV%20Alba/engines/main/readings", `the readings of "MV Alba"/main`),
    ("/ships/MV%20Alba/voyage", `the voyage plan of "MV Alba"`),
  )
  with_servers(() => {
    set_peer_behavior("fleet", Behavior { path, body: "\{\}" })
    expect run_command("").stderr.contains(subject)
  })
}

test "a server that's down is tried three times" {
  with_servers(() => {
    set_peer("maintenance", :status(503))
    since = checkpoint()
    expect run_command("").exit_code == 3 and since.outgoing_calls("GET /parts").size == 3
  })
}

test "whatever fails on the network, the report is whole or absent" with scenarios {
  with_servers(() => {
    set_peer("fleet", :flaky(20))
    set_peer("maintenance", :flaky(20))
    run = simulate(only: [], () => run_command(""))
    if run.exit_code == 0 {
      // Retries take time, which moves the hours and dates a little, but not the rows.
      starts = run.stdout.lines()[2..].map(line => line.first_bytes(15))
      expect starts == sections.lines().map(line => line.first_bytes(15))
    } else {
      expect run.exit_code == 3 and run.stdout == ""
    }
  })
}
