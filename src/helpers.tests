// Builds small fleets, and reads their reports back. It's now hour 0, and every engine is planned
// to run nonstop.
import ./forecast { Engine, Forecast, Records, Ship, Swap }
import ./parts { Part }
import ./ports { Work }
import ./report
import ./swaps { EngineId }
import ./units { Period, Seconds, day, hour }
import ./voyage { Call, Duty }

pub fn call_at(port: Str, arrives: Int, offered: Int? = none) -> Call {
  Call {
    port,
    stay: Period { start: arrives * hour, end: (arrives + 24) * hour },
    services: ["pump", "injector"],
    workshop_limit: offered.map(limit => Seconds(limit * hour)),
  }
}

pub fn plan(vigo: Int? = none, cork: Int? = none, oslo: Int? = none) -> List<Call> {
  [call_at("Vigo", 100, vigo), call_at("Cork", 200, cork), call_at("Oslo", 300, oslo)]
}

pub fn ship(name: Str, calls: [Call]) -> Ship {
  duty = Duty { at_sea: day, in_port: day }
  Ship {
    name,
    engines: ["main", "aux"].map(engine => Engine { name: engine, duty, readings: [] }),
    calls,
  }
}

// A part that was overhauled and fitted at hour 0. P is a pump, J an injector and V a valve.
pub data Fitted { part: Part, engine: EngineId }

pub fn due(
  serial: Str,
  limit: Int,
  work: Int = 8,
  on: Str = "Alba",
  engine: Str = "main",
) -> Fitted {
  kind = match serial[0] {
    'P' => "pump"
    'J' => "injector"
    else => "valve"
  }

  Fitted {
    part: Part {
      serial,
      work: Work { kind, length: work * hour },
      overhauled: 0,
      hour_limit: limit * hour,
      month_limit: none,
    },
    engine: EngineId { ship: on, engine },
  }
}

pub fn records_of(ships: [Ship], fitted: [Fitted]) -> Records {
  Records {
    ships,
    parts: fitted.map(one => one.part),
    swaps: fitted.map(one => Swap {
      at: 0,
      engine: one.engine,
      removed: none,
      fitted: one.part.serial,
    }),
  }
}

pub fn forecast_of(records: Records) -> Forecast { forecast.make(records, 0, 30 * day) }

pub fn alba(calls: [Call], fitted: [Fitted]) -> Forecast {
  forecast_of(records_of([ship("Alba", calls)], fitted))
}

// The report's titles, each with the cells of its lines. The first line has the columns' names.
pub fn tables(outcome: Forecast) -> List<(Text, List<List<Text>>)> {
  var sections = List<(Text, List<List<Text>>)>()
  for section in report.text(outcome).split_text("\n\n").list()[1..] {
    lines = section.lines()[1..].map(line => {
      line.split_text("  ").filter(cell => not cell.is_blank()).map(cell => copy cell.trim())
    })

    sections.push((section.lines()[0], lines))
  }

  sections
}

// The report's titles, each with the cells of its rows. A call is given by its port alone.
pub fn printed(outcome: Forecast) -> List<(Text, List<List<Text>>)> {
  tables(outcome).map(((title, lines)) => {
    (copy title.cut(',').0, lines[1..].map(cells => cells.map(cell => copy cell.cut(',').0)))
  })
}

// A line for each section of jobs, with their serials and any cell after "Last reading".
pub fn outline(outcome: Forecast) -> List<Text> {
  printed(outcome).filter(((title, _)) => title != "Workshop hours").map(((title, rows)) => {
    jobs = rows.map(cells => if cells.size > 7 { "{cells[0]} ({cells[7]})" } else { cells[0] })
    "{title}: {jobs.join(", ")}"
  })
}

// Ship, Call, Offered, Booked, Held, Free and Wanted.
pub fn hours(outcome: Forecast) -> List<Text> {
  printed(outcome)
    .filter(((title, _)) => title == "Workshop hours")
    .flat_map(((_, rows)) => rows.map(cells => cells.join(" ")))
}

pub const no_port = "FLAGGED: no suitable port before the limit"
pub const no_room = "FLAGGED: no room before the limit"
