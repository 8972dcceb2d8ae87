// Parts and their swaps. Times and counter values are in hours here.
import ./helpers {
  call_at, check_pump, forecast_of, later, one_pump, outline, problems, pump, read, read_all, rows,
  ship, swap_on,
}
import ./one_ship
import ./report
import ./units { hour }

fn main_of(name: Str) -> EngineId { EngineId { ship: name, engine: "main" } }

// Alba's counter was replaced at hour 20. Both ships' engines rest in port.
fn at_hour_100(listed: [Part], changes: [Swap]) -> Forecast {
  replaced = [read(0, "A", 900), read(20, "A", 910), read(20, "B", 0), read(100, "B", 15)]
  var ships: List<Ship> = [
    ship("Alba", [call_at("Vigo", 110)], replaced),
    ship("Brea", [call_at("Cork", 110)], read_all([(0, 0), (60, 50), (100, 57)])),
  ]
  for edit each_ship in ships { each_ship.engines[0].duty.in_port = 0 }
  forecast_of(Records { ships, parts: listed, swaps: changes }, now: 100)
}

test "a part takes its age from ship to ship, and its job goes to the ship that it's on" {
  changes = [
    swap_on("Alba", 0, fitted: "P1"),
    swap_on("Alba", 40, removed: "P1", fitted: "P2"),
    swap_on("Brea", 60, fitted: "P1"),
  ]
  forecast = at_hour_100([pump("P1", 100), pump("P2", 100), pump("P3")], changes)
  expect forecast.jobs.map(job => job.outlook.age / hour) == [10 + 15 + 7, 15]
  expect forecast.jobs[0].outlook.due?.at == (100 + 68 + 24) * hour
  expect forecast.jobs[0].placement is :at_port(Call { port: "Cork", .. }, none)
  expect forecast.stored == [Outlook { part: pump("P3"), age: 0, due: none }]
  expect not forecast.has_flags()
}

test "an overhaul restarts the age" {
  forecast = at_hour_100([pump("P1", overhauled: 60)], [swap_on("Brea", 0, fitted: "P1")])
  expect forecast.jobs[0].outlook.age == 7 * hour
}

test "a job with no port in time raises a flag, and a worn part in storage doesn't" {
  fitting = swap_on("Brea", 0, fitted: "P1")
  expect at_hour_100([pump("P1", limit: 60)], [fitting]).has_flags()

  removal = swap_on("Brea", 90, removed: "P1")
  expect not at_hour_100([pump("P1", limit: 1)], [fitting, removal]).has_flags()
}

test "time in an engine that has left the fleet counts in full" {
  changes = [swap_on("Sold", 10, fitted: "P1"), swap_on("Sold", 30, removed: "P1")]
  forecast = at_hour_100([pump("P1")], changes)
  expect forecast.stored[0].age == 20 * hour
  expect forecast.unknown_engines == Map.of_pairs([(main_of("Sold"), Set.of(["P1"]))])
}

test "bad records flag their own part and no other" {
  changes = [
    swap_on("Alba", 10, removed: "scrapped", fitted: "good"),
    swap_on("Alba", 10, removed: "lost", fitted: "unlisted"),
    swap_on("Sold", 10, fitted: "away"),
  ]
  listed = [pump("good"), pump("lost"), pump("away"), pump("early", overhauled: 101)]
  forecast = at_hour_100(listed, changes)
  expect forecast.jobs.size == 1 and forecast.has_flags()
  expect forecast.problems is [
    ("lost", :conflict(:not_fitted(_))),
    ("away", :in_unknown_engine(_)),
    ("early", :overhauled_in_future(_)),
    ("unlisted", :not_listed(_)),
  ]
}

test "an unlisted part isn't taken as scrapped by a removal that's in the future" {
  changes = [swap_on("Alba", 10, fitted: "P1"), swap_on("Alba", 101, removed: "P1")]
  expect at_hour_100([], changes).problems is [("P1", :conflict(:in_future(_)))]
}

// The part went from Alba to Brea, and its removal from Alba was dated an hour after that.
fn misdated_removal() -> List<Swap> {
  [
    swap_on("Alba", 0, fitted: "P1"),
    swap_on("Brea", 20, fitted: "P1"),
    swap_on("Alba", 21, removed: "P1"),
  ]
}

test "an overhaul doesn't put a part in storage that was never removed from its last engine" {
  forecast = at_hour_100([pump("P1", overhauled: each(21, 60))], misdated_removal())
  expect forecast.stored.is_empty() and forecast.problems is [("P1", _)]
}

test "an unlisted part isn't taken as scrapped by a removal from another engine" {
  expect at_hour_100([], misdated_removal()).problems == [("P1", :not_listed(main_of("Brea")))]
}

// ## Mistakes that can go unnoticed, which README.md gives as limits

test "the planned hours per day aren't compared with the counter" {
  var records = one_pump(read_all([(-300, 0), (0, 300)]), 450, since: -300)
  records.ships[0].engines[0].duty = Duty { at_sea: 6 * hour, in_port: 6 * hour }
  slow = forecast_of(records)
  check_pump(slow, 300, "Oslo")
  expect slow.jobs[0].outlook.due?.at == 600 * hour
  expect outline(slow) == ["Alba at Oslo: P1"] and not slow.has_flags()

  records.ships[0].engines[0].duty = Duty { at_sea: 0, in_port: 0 }
  idle = forecast_of(records)
  expect rows(idle, later) == ["P1 pump 300.0 450.0 not while idle Alba/main 1970-01-01 00:00"]
  expect outline(idle) == ["{later}: P1"] and not idle.has_flags()
}

test "a misspelled serial is taken for a scrapped part" {
  var records = one_pump([], 450, since: -300)
  records.swaps = [
    swap_on("Alba", -300, fitted: "p1"),
    swap_on("Alba", -100, removed: "p1"),
    swap_on("Alba", -100, fitted: "P1"),
  ]
  forecast = forecast_of(records)
  check_pump(forecast, 100, "Oslo")
  expect not report.text(forecast).contains("p1") and not forecast.has_flags()
}

test "a misspelled ship flags the fleet's report, and not the ship's" {
  var records = one_pump([], 450, since: -300)
  records.swaps = [swap_on("ALBA", -300, fitted: "P1")]
  fleet = forecast_of(records)
  expect rows(fleet, problems) == ["P1 fitted to ALBA/main, which isn't in the fleet"]
  expect fleet.has_flags()

  own = one_ship.narrow(fleet, records.swaps, "Alba")
  expect report.text(own, "Alba").lines().size == 1 and not own.has_flags()
}

test "a missing fitting leaves a part in storage, where being overdue raises no flag" {
  var records = Records { ..one_pump([], 450, since: -3000), swaps: [] }
  records.parts[0].month_limit = 1
  forecast = forecast_of(records)
  expect rows(forecast, "In storage") == ["P1 pump 0.0 450.0 OVERDUE (calendar)"]
  expect not forecast.has_flags()
}
