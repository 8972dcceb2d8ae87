// Builds small fleets, and reads their reports back. Times and counter values are in hours, and
// every engine is planned to run nonstop.
import ./counters { Reading, ReadingToCheck }
import ./forecast { Engine, Forecast, Records, Ship, Swap }
import ./parts { Part }
import ./ports { Work }
import ./report
import ./swaps { EngineId }
import ./units { Period, Seconds, day, hour, time_text }
import ./voyage { Call, Duty }

// ## Building records

pub fn read(at: Int, counter: Str, shown: Int) -> Reading {
  Reading { at: at * hour, counter, shown: shown * hour }
}

// From counter A, as (hour, value).
pub fn read_all(values: [(Int, Int)]) -> List<Reading> {
  values.map(((at, shown)) => read(at, "A", shown))
}

pub fn swap_on(
  ship: Str,
  at: Int,
  removed: Text? = none,
  fitted: Text? = none,
  engine: Str = "main",
) -> Swap {
  Swap { at: at * hour, engine: EngineId { ship, engine }, removed, fitted }
}

pub fn call_at(port: Str, arrives: Int, offered: Int? = none) -> Call {
  Call {
    port,
    stay: Period { start: arrives * hour, end: (arrives + 24) * hour },
    services: ["pump", "injector"],
    workshop_limit: offered.map(limit => Seconds(limit * hour)),
  }
}

pub fn plan(vigo: Int? = none, cork: Int? = none, oslo: Int? = none) -> List<Call> {
  [call_at("Vigo", 100, vigo), call_at("Cork", 200, cork), call_at("Oslo", 300, oslo)]
}

// The readings are those of its main engine.
pub fn ship(name: Str, calls: [Call], readings: [Reading] = []) -> Ship {
  main = Engine { name: "main", duty: Duty { at_sea: day, in_port: day }, readings }
  Ship { name, engines: [main, Engine { ..main, name: "aux", readings: [] }], calls }
}

pub fn pump(serial: Str, limit: Int = 4000, overhauled: Int = 0) -> Part {
  Part {
    serial,
    work: Work { kind: "pump", length: 8 * hour },
    overhauled: overhauled * hour,
    hour_limit: limit * hour,
    month_limit: none,
  }
}

// A part that was overhauled and fitted at hour 0. P is a pump, J an injector and V a valve.
pub data Fitted { part: Part, engine: EngineId }

pub fn due(
  serial: Str,
  limit: Int,
  work: Int = 8,
  on: Str = "Alba",
  engine: Str = "main",
) -> Fitted {
  kind = match serial[0] {
    'P' => "pump"
    'J' => "injector"
    else => "valve"
  }

  Fitted {
    part: Part { ..pump(serial, limit), work: Work { kind, length: work * hour } },
    engine: EngineId { ship: on, engine },
  }
}

pub fn records_of(ships: [Ship], fitted: [Fitted]) -> Records {
  Records {
    ships,
    parts: fitted.map(one => one.part),
    swaps: fitted.map(one => swap_on(one.engine.ship, 0, none, one.part.serial, one.engine.engine)),
  }
}

// Alba's main engine has these readings, and pump P1 was overhauled and fitted to it at `since`.
pub fn one_pump(
  readings: [Reading],
  limit: Int = 4000,
  since: Int = 0,
  calls: List<Call> = plan(),
) -> Records {
  Records {
    ships: [ship("Alba", calls, readings)],
    parts: [pump("P1", limit, since)],
    swaps: [swap_on("Alba", since, fitted: "P1")],
  }
}

// ## Making a forecast, and reading it back

pub fn forecast_of(records: Records, now: Int = 0) -> Forecast {
  forecast.make(records, now * hour, 30 * day)
}

pub fn alba(calls: [Call], fitted: [Fitted]) -> Forecast {
  forecast_of(records_of([ship("Alba", calls)], fitted))
}

// The report's titles, each with the cells of its lines. The first line has the columns' names.
pub fn tables(outcome: Forecast) -> List<(Text, List<List<Text>>)> {
  var sections = List<(Text, List<List<Text>>)>()
  for section in report.text(outcome).split_text("\n\n").list()[1..] {
    lines = section.lines()[1..].map(line => {
      line.split_text("  ").filter(cell => not cell.is_blank()).map(cell => copy cell.trim())
    })

    sections.push((section.lines()[0], lines))
  }

  sections
}

// The rows under one title, with a space between their cells.
pub fn rows(outcome: Forecast, title: Str) -> List<Text> {
  tables(outcome)
    .filter(((heading, _)) => heading == title)
    .flat_map(((_, lines)) => lines[1..].map(cells => cells.join(" ")))
}

// The report's titles, each with the cells of its rows. A call is given by its port alone.
pub fn printed(outcome: Forecast) -> List<(Text, List<List<Text>>)> {
  tables(outcome).map(((title, lines)) => {
    (copy title.cut(',').0, lines[1..].map(cells => cells.map(cell => copy cell.cut(',').0)))
  })
}

// A line for each section of jobs, with their serials and any cell after "Last reading".
pub fn outline(outcome: Forecast) -> List<Text> {
  printed(outcome).filter(((title, _)) => title != "Workshop hours").map(((title, lines)) => {
    jobs = lines.map(cells => if cells.size > 7 { "{cells[0]} ({cells[7]})" } else { cells[0] })
    "{title}: {jobs.join(", ")}"
  })
}

// Ship, Call, Offered, Booked, Held, Free and Wanted.
pub fn hours(outcome: Forecast) -> List<Text> {
  printed(outcome)
    .filter(((title, _)) => title == "Workshop hours")
    .flat_map(((_, lines)) => lines.map(cells => cells.join(" ")))
}

pub const no_port = "FLAGGED: no suitable port before the limit"
pub const no_room = "FLAGGED: no room before the limit"
pub const problems = "FLAGGED: can't be forecast"
pub const in_doubt_title = "FLAGGED: hours in doubt"
pub const later = "Due after the voyage plan"
pub const to_check_title = "Records to check"

// ## Checking a forecast for `one_pump`

pub fn pump_age(outcome: Forecast) -> Seconds { outcome.jobs[0].outlook.age }

pub fn to_check(outcome: Forecast) -> List<ReadingToCheck> {
  outcome.to_check.map(((_, listed)) => listed)
}

pub fn check_pump(outcome: Forecast, age: Int, port: Str) {
  expect pump_age(outcome) == age * hour
  expect outcome.jobs[0].placement.booked_at()?.port == port
}

// Nothing else may be flagged, so the exit code goes by these rows.
pub fn check_doubts(outcome: Forecast, expected: [Text]) {
  expect rows(outcome, in_doubt_title) == expected
  expect outcome.has_flags() == not expected.is_empty()
}

pub fn in_doubt_row(shown: Int, at: Int, serials: Str = "P1") -> Text {
  "Alba/main A {shown}.0 at {time_text(at * hour)} {serials}"
}

// ## Small numbers to draw, so that ties are common

pub type Pick = Int where 0 <= it <= 2
pub type Length = Int where 0 <= it <= 12
pub type Slip = Int where -40 <= it <= 40
