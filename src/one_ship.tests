// Times and counter values are in hours here, and it's now hour 0.
import ./forecast { Records, Ship }
import ./helpers {
  Fitted, call_at, due, forecast_of, hours, in_doubt_title, later, no_port, outline, plan, printed,
  problems, read_all, records_of, swap_on, tables, to_check_title,
}
import ./parts { Part }
import ./units { day, hour }

fn fleet_with(fitted: [Fitted], cork: Int? = none) -> Records {
  ships = [
    helpers.ship("Alba", plan(cork: cork)),
    helpers.ship("Brae", [call_at("Cork", 200, cork)]),
    Ship { name: "Cara", engines: [], calls: [] },
  ]
  records_of(ships, fitted)
}

fn only(ship: Text, records: Records) -> Forecast {
  narrow(forecast_of(records), records.swaps, ship)
}

fn flagged_ships(records: Records) -> List<Text> {
  records.ships.map(ship => ship.name).filter(ship => only(ship, records).has_flags())
}

test "a ship has its own parts, and none that are on other ships or in storage" {
  var records = fleet_with([due("P1", 250), due("P2", 2000), due("P3", 250, on: "Brae")])
  records.parts.push(due("P4", 250).part)
  expect outline(only("Alba", records)) == ["Alba at Cork: P1", "{later}: P2"]
  expect outline(only("Brae", records)) == ["Brae at Cork: P3"]
  expect printed(only("Cara", records)) == []
  expect flagged_ships(records) == []
  expect outline(forecast_of(records))
    == ["Alba at Cork: P1", "Brae at Cork: P3", "{later}: P2", "In storage: P4"]

  wider = narrow(forecast.make(records, 0, 100 * day), records.swaps, "Alba")
  expect outline(wider) == ["Alba at Cork: P1", "Alba at Oslo: P2"]
}

test "a job with no port flags only its own ship" {
  records = fleet_with([due("P1", 250), due("P3", 50, on: "Brae")])
  expect outline(only("Alba", records)) == ["Alba at Cork: P1"]
  expect outline(only("Brae", records)) == ["{no_port}: P3 (Cork)"]
  expect flagged_ships(records) == ["Brae"]
}

test "a ship has the workshop hours of its own calls" {
  fitted = [due("P1", 250), due("P2", 260, engine: "aux"), due("P3", 250, on: "Brae")]
  records = fleet_with(fitted, cork: 8)
  expect outline(only("Alba", records)) == ["Alba at Vigo: P2 (Cork)", "Alba at Cork: P1"]
  expect hours(only("Alba", records)) == ["Alba Cork 8.00 8.00 0.00 0.00 16.00"]
  expect outline(only("Brae", records)) == ["Brae at Cork: P3"]
  expect hours(only("Brae", records)) == ["Brae Cork 8.00 8.00 0.00 0.00 8.00"]
  expect flagged_ships(records) == []
}

test "a part that can't be forecast flags each ship that its swaps name" {
  var records = fleet_with([due("P1", 250)])
  records.parts[0].overhauled = -100 * hour
  records.swaps = [
    swap_on("Alba", -100, fitted: "P1"),
    swap_on("Brae", -50, fitted: "P1"),
    swap_on("Brae", -50, fitted: "P9"),
  ]
  expect outline(only("Alba", records)) == ["{problems}: P1"]
  expect outline(only("Brae", records)) == ["{problems}: P1, P9"]
  expect printed(only("Cara", records)) == []
  expect flagged_ships(records) == ["Alba", "Brae"]

  // A removal counts too, even from before the overhaul or in the future.
  records.swaps.push(swap_on("Cara", each(-900, 900), removed: "P1"))
  expect outline(only("Cara", records)) == ["{problems}: P1"]
}

test "one that has no swaps flags only the fleet" {
  var records = Records { ..fleet_with([due("P1", 250)]), swaps: [] }
  records.parts[0].overhauled = hour
  expect outline(forecast_of(records)) == ["{problems}: P1"]
  expect flagged_ships(records) == []
}

test "a ship has only its own readings to check" {
  var records = fleet_with([due("P1", 250), due("P3", 250, on: "Brae")])
  records.ships[1].engines[0].readings = read_all([(50, 1000)])
  expect outline(only("Alba", records)) == ["Alba at Cork: P1"]
  expect outline(only("Brae", records)) == ["Brae at Cork: P3", "{to_check_title}: Brae/main"]
  expect only("Brae", records).to_check[0].1 is :in_future(_)
  expect flagged_ships(records) == []
}

fn with_doubt_on_brae() -> Records {
  var records = fleet_with([due("P1", 250), due("P3", 4000, on: "Brae")])
  records.parts[1].overhauled = -500 * hour
  records.swaps[1].at = -500 * hour
  records.ships[1].engines[0].readings =
    read_all([(-500, 1000), (-400, 1000), (-300, 1000), (0, 1500)])
  records
}

test "a counter in doubt doesn't flag a ship that has none of its parts" {
  records = with_doubt_on_brae()
  expect outline(only("Alba", records)) == ["Alba at Cork: P1"]
  expect printed(only("Brae", records))
    == printed(forecast_of(records)).filter(((title, _)) => title != "Alba at Cork")
  expect flagged_ships(records) == ["Brae"]
}

test "a part takes the doubt with it to another ship, in a row that still names every part" {
  var records = with_doubt_on_brae()
  records.parts.push(due("P4", 4000).part)
  records.parts[2].overhauled = -500 * hour
  records.swaps += [
    swap_on("Brae", -350, removed: "P3", fitted: "P4"),
    swap_on("Alba", -350, fitted: "P3"),
    swap_on("Brae", -100, removed: "P4"),
  ]
  (alba, brae) = (only("Alba", records), only("Brae", records))
  expect outline(alba) == ["{in_doubt_title}: Brae/main", "Alba at Cork: P1", "{later}: P3"]
  expect outline(brae) == ["{in_doubt_title}: Brae/main", "{to_check_title}: Brae/main"]
  expect alba.in_doubt.values() == [Set.of(["P3", "P4"])] and brae.in_doubt == alba.in_doubt
  expect flagged_ships(records) == ["Alba", "Brae"]
}

test "an engine that isn't in the fleet is listed for its own ship, and where its parts are now" {
  var records = fleet_with([due("P1", 2000)])
  records.parts[0].overhauled = -100 * hour
  records.swaps += [
    swap_on("Sold", -100, fitted: "P1"),
    swap_on("Sold", -50, removed: "P1"),
    swap_on("Brae", -50, fitted: "P1", engine: "old"),
    swap_on("Brae", -10, removed: "P1", engine: "old"),
  ]
  expect outline(only("Alba", records)) == ["{later}: P1", "{to_check_title}: Brae/old, Sold/main"]
  expect outline(only("Brae", records)) == ["{to_check_title}: Brae/old"]
  expect printed(only("Cara", records)) == []
  expect flagged_ships(records) == []
}

// ## Small, muddled fleets, against cutting up the fleet's printed report

// A part moves every 10 hours from hour -30, and may have one more swap that never happened.
data Career {
  places: [Place; 3],
  limit: Limit,
  overhauled: Past,
  stray_swap: Stray,
  listing: Listing,
}

data Fleet { careers: [Career; 6], readings: [(Past, Value); 2], offers: Offer }

type Place = Int where 0 <= it <= 5   // 5 is storage.
type Stray = Int where 0 <= it <= 30  // Most name no engine, and aren't sent.
type Limit = Int where 1 <= it <= 12
type Past = Int where -35 <= it <= 1
type Value = Int where 0 <= it <= 99  // Most gain on the clock.
type Offer = Int where 0 <= it <= 16
type Listing = Int where 0 <= it <= 9  // 0 leaves it out of the list of parts.

// The fleet has only the first three.
const engines: List<(Text, Text)> = [
  ("Alba", "main"),
  ("Alba", "aux"),
  ("Alba II", "main"),
  ("Alba II", "old"),
  ("Sold", "main"),
]

fn Fleet.records(self) -> Records {
  var records = Records { ships: [], parts: [], swaps: [] }
  for i, name in ["Alba", "Alba II"] {
    var ship = helpers.ship(name, plan(vigo: @offers, cork: 8))
    ship.engines[0].readings = read_all([(-30, 10), (@readings[i].0, @readings[i].1)])
    records.ships.push(ship)
  }

  for i, career in @careers {
    part = Part { ..due("P{i}", career.limit * 35).part, overhauled: career.overhauled * hour }
    if career.listing > 0 { records.parts.push(part) }
    for turn, place in career.places {
      (ship, engine) = engines.get(place) else continue
      records.swaps.push(swap_on(ship, turn * 10 - 30, none, part.serial, engine))
      if turn < 2 {
        records.swaps.push(swap_on(ship, turn * 10 - 20, part.serial, none, engine))
      }
    }

    if engines.get(career.stray_swap) is some((ship, engine)) {
      records.swaps.push(swap_on(ship, -5, part.serial, none, engine))
    }
  }

  records
}

fn is_job_on(ship: Str, cells: [Text]) -> Bool {
  cells.get(5) is some(engine) and engine.starts_with("{ship}/")
}

// `aboard` has the serials of the ship's jobs.
fn Fleet.keeps(self, ship: Str, aboard: [Text], title: Str, cells: [Text]) -> Bool {
  if cells[0].starts_with("{ship}/") { return true }
  if title == "Workshop hours" { return cells[0] == ship }
  if title == in_doubt_title {
    return cells[3].split_text(", ").any(serial => aboard.has(serial))
  }

  if title == problems {
    return @records().swaps.any(swap => {
      swap.engine.ship == ship and (swap.removed == cells[0] or swap.fitted == cells[0])
    })
  }

  if title == to_check_title {
    return cells[1].starts_with("isn't in the fleet")
      and aboard.any(serial => @careers[serial[1] - '0'].was_aged_in(cells[0]))
  }

  is_job_on(ship, cells)
}

fn Career.was_aged_in(self, name: Str) -> Bool {
  any turn, place in @places {
    engines.get(place) is some((ship, engine))
      and name == "{ship}/{engine}"
      and @overhauled < turn * 10 - 20
  }
}

test "a ship's report is the fleet's, less the rows that don't concern it" (fleet: Fleet) {
  records = fleet.records()
  whole = forecast.make(records, 0, 0)
  rows = tables(whole).flat_map(((_, lines)) => copy lines[1..])

  var listed = List<Text>()
  for ship in records.ships {
    aboard = rows.filter(cells => is_job_on(ship.name, cells)).map(cells => cells[0])
    var expected = List<(Text, List<List<Text>>)>()
    for (title, lines) in tables(whole) {
      kept = lines[1..].filter(cells => fleet.keeps(ship.name, aboard, title, cells))
      if not kept.is_empty() { expected.push((title, [lines[0]] + kept)) }
    }

    outcome = narrow(whole, records.swaps, ship.name)
    expect tables(outcome) == expected
    expect outcome.has_flags() == expected.any(((title, _)) => title.starts_with("FLAGGED"))
    listed += aboard
  }

  expect listed.sorted() == whole.jobs.map(job => job.outlook.part.serial).sorted()
}
