// It's now hour 0, and every engine is planned to run nonstop.
import random
import ./forecast { Engine, Forecast, Records, Ship, Swap }
import ./parts { Part }
import ./ports { Work }
import ./report
import ./swaps { EngineId }
import ./units { Period, Seconds, day, hour }
import ./voyage { Duty }

fn call_at(port: Str, arrives: Int, offered: Int? = none) -> Call {
  Call {
    port,
    stay: Period { start: arrives * hour, end: (arrives + 24) * hour },
    services: ["pump", "injector"],
    workshop_limit: offered.map(limit => Seconds(limit * hour)),
  }
}

fn plan(vigo: Int? = none, cork: Int? = none, oslo: Int? = none) -> List<Call> {
  [call_at("Vigo", 100, vigo), call_at("Cork", 200, cork), call_at("Oslo", 300, oslo)]
}

fn ship(name: Str, calls: [Call]) -> Ship {
  duty = Duty { at_sea: day, in_port: day }
  Ship {
    name,
    engines: ["main", "aux"].map(engine => Engine { name: engine, duty, readings: [] }),
    calls,
  }
}

// A part that was overhauled and fitted at hour 0. P is a pump, J an injector and V a valve.
data Fitted { part: Part, engine: EngineId }

fn due(serial: Str, limit: Int, work: Int = 8, on: Str = "Alba", engine: Str = "main") -> Fitted {
  kind = match serial[0] {
    'P' => "pump"
    'J' => "injector"
    else => "valve"
  }

  Fitted {
    part: Part {
      serial,
      work: Work { kind, length: work * hour },
      overhauled: 0,
      hour_limit: limit * hour,
      month_limit: none,
    },
    engine: EngineId { ship: on, engine },
  }
}

fn records_of(ships: [Ship], fitted: [Fitted]) -> Records {
  Records {
    ships,
    parts: fitted.map(one => one.part),
    swaps: fitted.map(one => Swap {
      at: 0,
      engine: one.engine,
      removed: none,
      fitted: one.part.serial,
    }),
  }
}

fn forecast_of(records: Records) -> Forecast { forecast.make(records, 0, 30 * day) }

fn alba(calls: [Call], fitted: [Fitted]) -> Forecast {
  forecast_of(records_of([ship("Alba", calls)], fitted))
}

// The report's titles, each with the cells of its rows. A call is given by its port alone.
fn printed(outcome: Forecast) -> List<(Text, List<List<Text>>)> {
  var sections = List<(Text, List<List<Text>>)>()
  for section in report.text(outcome).split_text("\n\n").list()[1..] {
    rows = section.lines()[2..].map(line => {
      line.split_text("  ")
        .filter(cell => not cell.is_blank())
        .map(cell => copy cell.trim().cut(',').0)
    })

    sections.push((section.lines()[0].cut(',').0, rows))
  }

  sections
}

// A line for each section of jobs, with their serials and any cell after "Last reading".
fn outline(outcome: Forecast) -> List<Text> {
  printed(outcome).filter(((title, _)) => title != "Workshop hours").map(((title, rows)) => {
    jobs = rows.map(cells => if cells.size > 7 { "{cells[0]} ({cells[7]})" } else { cells[0] })
    "{title}: {jobs.join(", ")}"
  })
}

// Ship, Call, Offered, Booked, Held, Free and Wanted.
fn hours(outcome: Forecast) -> List<Text> {
  printed(outcome)
    .filter(((title, _)) => title == "Workshop hours")
    .flat_map(((_, rows)) => rows.map(cells => cells.join(" ")))
}

const no_port = "FLAGGED: no suitable port before the limit"
const no_room = "FLAGGED: no room before the limit"

fn three_pumps() -> List<Fitted> { [due("P1", 250), due("P2", 260), due("P3", 270)] }

test "the job that's due last is brought forward from a full call" {
  outcome = alba(plan(vigo: 16, cork: 16), three_pumps())
  expect outline(outcome) == ["Alba at Vigo: P3 (Cork)", "Alba at Cork: P1, P2"]
  expect hours(outcome)
    == ["Alba Vigo 16.00 8.00 0.00 8.00 0.00", "Alba Cork 16.00 16.00 0.00 0.00 24.00"]
  expect not outcome.has_flags()
}

test "a job has to fit whole" {
  var calls = plan(vigo: 16)
  calls[1].workshop_limit = 16 * hour - hour / 100
  outcome = alba(calls, three_pumps())
  expect outline(outcome) == ["Alba at Vigo: P2 (Cork), P3 (Cork)", "Alba at Cork: P1"]
  expect hours(outcome)
    == ["Alba Vigo 16.00 16.00 0.00 0.00 0.00", "Alba Cork 15.99 8.00 0.00 7.99 24.00"]
}

test "a call with no limit takes every job" {
  outcome = alba(plan(vigo: 16), three_pumps())
  expect outline(outcome) == ["Alba at Cork: P1, P2, P3"]
  expect hours(outcome) == ["Alba Vigo 16.00 0.00 0.00 16.00 0.00"]
}

test "jobs that are due together go by serial, and those left over are flagged" (seed: u64) {
  var fitted = ["P1", "P2", "P3", "P4"].map(serial => due(serial, 250)), rng = random.new(seed)
  rng.shuffle(edit fitted)
  outcome = alba(plan(vigo: 8, cork: 8, oslo: 8), fitted)
  expect outline(outcome)
    == ["{no_room}: P3 (Oslo), P4 (none with room)", "Alba at Vigo: P2 (Cork)", "Alba at Cork: P1"]
  expect hours(outcome) == [
    "Alba Vigo 8.00 8.00 0.00 0.00 0.00",
    "Alba Cork 8.00 8.00 0.00 0.00 32.00",
    "Alba Oslo 8.00 0.00 8.00 0.00 0.00",
  ]
  expect outcome.has_flags()
}

test "the job with the fewest choices is booked first" {
  var calls = plan(vigo: 8, cork: 8)
  calls[0].services = ["pump"]
  outcome = alba(calls, [due("P1", 250), due("J1", 280)])
  expect outline(outcome) == ["Alba at Vigo: P1 (Cork)", "Alba at Cork: J1"]
  expect not outcome.has_flags()
}

test "a call that's sent twice is one choice" {
  var calls = plan(cork: 8)
  calls.push(Call { ..calls[0], services: ["pump"] })
  outcome = alba(calls, [due("P1", 250), due("J1", 280)])
  expect outline(outcome) == ["Alba at Vigo: J1 (Cork)", "Alba at Cork: P1"]
}

test "a ship's engines and kinds share a call's hours, and two ships don't" {
  ships = [ship("Brae", [call_at("Cork", 200, 8)]), ship("Alba", plan(cork: 12))]
  fitted = [
    due("P1", 250),
    due("P2", 260, engine: "aux"),
    due("J1", 270, work: 4),
    due("P3", 250, on: "Brae"),
  ]
  outcome = forecast_of(records_of(ships, fitted))
  expect outline(outcome) == ["Alba at Vigo: P2 (Cork)", "Alba at Cork: P1, J1", "Brae at Cork: P3"]
  expect hours(outcome)
    == ["Alba Cork 12.00 12.00 0.00 0.00 20.00", "Brae Cork 8.00 8.00 0.00 0.00 8.00"]
  expect not outcome.has_flags()
}

test "a call that's under way offers all its hours, and a job after the plan takes none" {
  calls = [call_at("Brest", -100, 40), call_at("Vigo", -14, 16), call_at("Oslo", 300, 8)]
  outcome = alba(calls, [due("P1", 50), due("P2", 50), due("P3", 2000)])
  expect outline(outcome) == ["Alba at Vigo: P1, P2", "Due after the voyage plan: P3"]
  expect hours(outcome)
    == ["Alba Vigo 16.00 16.00 0.00 0.00 16.00", "Alba Oslo 8.00 0.00 0.00 8.00 0.00"]
  expect not outcome.has_flags()
}

test "a ship with no engines has its rows too, but not for a call that it's leaving now" {
  calls = [call_at("Brest", -24, 40), call_at("Vigo", -23, 16)]
  outcome = forecast_of(records_of([Ship { name: "Alba", engines: [], calls }], []))
  expect hours(outcome) == ["Alba Vigo 16.00 0.00 0.00 16.00 0.00"]
}

test "the rule may flag a job that another arrangement would fit" {
  outcome = alba(plan(vigo: 12, cork: 8), [due("P1", 250, work: 4), due("P2", 260), due("P3", 270)])
  expect outline(outcome) == ["{no_room}: P3 (Oslo)", "Alba at Vigo: P2 (Cork)", "Alba at Cork: P1"]
  expect hours(outcome)
    == ["Alba Vigo 12.00 8.00 0.00 4.00 0.00", "Alba Cork 8.00 4.00 0.00 4.00 20.00"]
  expect outcome.has_flags()
}

test "a late job gets the first room that the jobs on time have left" {
  fitted = [due("P1", 50), due("P2", 150), due("V1", 50)]
  outcome = alba(plan(vigo: 8, cork: 8), fitted)
  expect outline(outcome) == ["{no_port}: P1 (Cork), V1 (none planned)", "Alba at Vigo: P2"]
  expect hours(outcome)
    == ["Alba Vigo 8.00 8.00 0.00 0.00 8.00", "Alba Cork 8.00 0.00 8.00 0.00 0.00"]
  expect outcome.has_flags()

  full = alba(plan(vigo: 8, cork: 0, oslo: 0), fitted)
  expect hours(full)[1..]
    == ["Alba Cork 0.00 0.00 0.00 0.00 0.00", "Alba Oslo 0.00 0.00 0.00 0.00 0.00"]
  expect outline(full) == ["{no_port}: P1 (none with room), V1 (none planned)", "Alba at Vigo: P2"]
}

test "room is held for the soonest due, and then by serial" {
  fitted = [due("P3", 50), due("P2", 50), due("P9", 40), due("P4", 60, work: 2)]
  expect outline(alba(plan(vigo: 10, cork: 8, oslo: 7), fitted))
    == ["{no_port}: P9 (Vigo), P2 (Cork), P3 (none with room), P4 (Vigo)"]
}
