// When a part's hours are flagged as in doubt. Times and counter values are in hours here.
import random
import ./counters { Reading }
import ./forecast { Forecast, Outlook, Records }
import ./helpers {
  Length, Pick, Slip, call_at, check_doubts, check_pump, forecast_of, in_doubt_row, in_doubt_title,
  one_pump, pump, pump_age, read, read_all, rows, ship, swap_on, to_check,
}
import ./report
import ./units { hour }

// The engine ran nonstop, and the readings at hours 100 and 200 still have the first value.
fn with_two_stale_values() -> List<Reading> {
  read_all([(0, 1000), (100, 1000), (200, 1000), (500, 1500)])
}

test "a job that two copied readings send to a port past its limit is flagged" {
  records =
    one_pump(with_two_stale_values(), 600, calls: [call_at("Vigo", 550), call_at("Cork", 700)])
  forecast = forecast_of(records, now: 500)
  expect forecast.has_flags()
  expect report.text(forecast) == """
    Forecast at 1970-01-21 20:00. Times are UTC, and hours are the highest possible.

    FLAGGED: hours in doubt
      Engine     Counter  Reading                     Parts
      Alba/main  A        1500.0 at 1970-01-21 20:00  P1

    Alba at Cork, 1970-01-30 04:00 to 1970-01-31 04:00
      Serial  Kind  Hours  Limit  Due                       Engine     Last reading
      P1      pump  300.0  600.0  1970-02-03 08:00 (hours)  Alba/main  1970-01-09 08:00

    Records to check
      Engine     Problem
      Alba/main  counter A read 1500.0 at 1970-01-21 20:00, a gain of more hours than had passed

    """
}

test "corrections clear the flag and bring the job forward, in any order" (seed: u64) {
  var readings = with_two_stale_values() + read_all([(100, 1100), (200, 1200)])
  var rng = random.new(seed)
  rng.shuffle(edit readings)
  forecast = forecast_of(
    one_pump(readings, 600, calls: [call_at("Vigo", 550), call_at("Cork", 700)]),
    now: 500,
  )
  expect pump_age(forecast) == 500 * hour
  expect forecast.jobs[0].placement == :at_port(call_at("Vigo", 550), none)
  check_doubts(forecast, [])
}

test "two mistyped low readings in a row put the hours in doubt" {
  readings = read_all([(0, 41000), (100, 4110), (200, 4120), (500, 41500)])
  forecast = forecast_of(one_pump(readings), now: 500)
  expect pump_age(forecast) == 410 * hour
  check_doubts(forecast, [in_doubt_row(41500, 500)])
}

test "a wrong first reading gives one row, with the latest of those that it sets aside" {
  readings = read_all([(0, 4100), (100, 41030), (200, 41060), (500, 41150)])
  forecast = forecast_of(one_pump(readings), now: 500)
  expect pump_age(forecast) == 500 * hour
  check_doubts(forecast, [in_doubt_row(41150, 500)])
}

test "a high latest reading is flagged, unless it's corrected or is in the future" {
  readings = read_all([(0, 41000), (100, 41030), (500, 411500)])
  forecast = forecast_of(one_pump(readings), now: 500)
  expect pump_age(forecast) == 430 * hour
  check_doubts(forecast, [in_doubt_row(411500, 500)])

  corrected = forecast_of(one_pump(readings + [read(500, "A", 41150)]), now: 500)
  expect pump_age(corrected) == 150 * hour
  check_doubts(corrected, [])

  earlier = forecast_of(one_pump(readings), now: 400)
  expect pump_age(earlier) == 330 * hour
  check_doubts(earlier, [])
}

test "a reading that takes the one before it along raises no flag" {
  forecast = forecast_of(one_pump(read_all([(0, 1000), (100, 1000), (500, 1500)])), now: 500)
  expect pump_age(forecast) == 500 * hour
  check_doubts(forecast, [])
}

test "a later reading that's used ends the doubt" {
  forecast = forecast_of(one_pump(with_two_stale_values() + [read(800, "A", 1550)]), now: 800)
  expect pump_age(forecast) == 550 * hour
  check_doubts(forecast, [])
}

// P2 and P3 have only run on counter B since their overhauls.
fn after_replacement() -> Records {
  Records {
    ..one_pump(with_two_stale_values() + [read(500, "B", 0), read(800, "B", 100)]),
    parts: [pump("P2"), pump("P3", overhauled: 600)],
    swaps: [swap_on("Alba", 500, fitted: "P2"), swap_on("Alba", 0, fitted: "P3")],
  }
}

test "replacing the counter doesn't end the doubt for the parts that ran on it" {
  var records = after_replacement()
  records.parts += [pump("P1"), pump("P0")]
  records.swaps += [
    swap_on("Alba", 0, fitted: "P1"),
    swap_on("Alba", 0, fitted: "P0"),
    swap_on("Alba", 150, removed: "P0"),
  ]
  forecast = forecast_of(records, now: 800)
  expect forecast.jobs.map(job => job.outlook.age) == [400 * hour, 100 * hour, 100 * hour]
  expect forecast.stored == [Outlook { part: pump("P0"), age: 0, due: none }]
  check_doubts(forecast, [in_doubt_row(1500, 500, "P0, P1")])
}

test "a counter in doubt that affects no part is only a record to check" {
  forecast = forecast_of(after_replacement(), now: 800)
  expect to_check(forecast) == [:ahead_of_clock(read(500, "A", 1500))]
  check_doubts(forecast, [])
}

test "of two high values for the latest moment, the lower is shown" {
  check_doubts(forecast_of(one_pump(with_two_stale_values() + [read(500, "A", 1501)]), now: 500), [
    in_doubt_row(1500, 500),
  ])
}

test "a reading from the future doesn't end the doubt" {
  check_doubts(forecast_of(one_pump(with_two_stale_values() + [read(800, "A", 1550)]), now: 500), [
    in_doubt_row(1500, 500),
  ])
}

test "a later high reading ends the doubt only if it takes the last one used along" {
  check_doubts(
    forecast_of(one_pump(with_two_stale_values() + [read(600, "A", 1501)]), now: 600),
    [],
  )
  check_doubts(forecast_of(one_pump(with_two_stale_values() + [read(600, "A", 1502)]), now: 600), [
    in_doubt_row(1502, 600),
  ])
}

test "a first reading that's too high isn't flagged if the later ones fit it" {
  forecast = forecast_of(one_pump(read_all([(0, 999), (0, 1002), (2, 1002)])), now: 2)
  expect pump_age(forecast) == 0
  check_doubts(forecast, [])
}

test "two low values for one moment keep the flag up, even with the right one beside them" {
  check_doubts(
    forecast_of(one_pump(read_all([(0, 997), (0, 998), (0, 1000), (1, 1001)])), now: 1),
    [in_doubt_row(1001, 1)],
  )
}

test "a reading that follows another counter's is used, so it leaves no doubt" {
  forecast = forecast_of(one_pump(with_two_stale_values() + [read(499, "B", 0)]), now: 500)
  expect pump_age(forecast) == 300 * hour and to_check(forecast).is_empty()
  check_doubts(forecast, [])
}

test "a part that has moved on is named, unless it can't be forecast" {
  var records = one_pump(with_two_stale_values())
  records.ships.push(ship("Brea", []))
  records.swaps.push(swap_on("Alba", 150, removed: "P1"))

  var moved = copy records
  moved.swaps.push(swap_on("Brea", 150, fitted: "P1"))
  check_doubts(forecast_of(moved, now: 500), [in_doubt_row(1500, 500)])

  records.swaps.push(each(swap_on("Sold", 150, fitted: "P1"), swap_on("Brea", 160, removed: "P1")))
  forecast = forecast_of(records, now: 500)
  expect forecast.problems is [("P1", _)] and rows(forecast, in_doubt_title).is_empty()
}

// The engine runs and then rests for so many hours, and a reading is sent.
data Watch { runs: Length, rests: Pick, sent: Sent }
type Sent = true_value | last_value_again | off_by(Slip)

// What's sent for a counter, from its first reading on.
fn sent_from(first: Reading, watches: [Watch], first_too_low_by: Int = 0) -> List<Reading> {
  var right = first
  var readings: List<Reading> = [Reading { ..first, shown: first.shown - first_too_low_by * hour }]
  for watch in watches {
    right.at += (watch.runs + watch.rests) * hour
    right.shown += watch.runs * hour
    shown = match watch.sent {
      :true_value => right.shown
      :last_value_again => readings[readings.size - 1].shown
      :off_by(slip) => right.shown + slip * hour
    }

    readings.push(Reading { ..right, shown })
  }

  readings
}

test "however many readings are wrong, a part keeps its hours or is named until they're corrected" (
  first_slip: Slip,
  watches: List<Watch>,
  last_runs: Length,
) {
  first = read(0, "A", 1000)
  true_ones = sent_from(first, watches.map(watch => Watch { ..watch, sent: :true_value }))
  ran = watches.sum(watch => watch.runs) + last_runs + 1
  at = ran + watches.sum(watch => watch.rests)
  readings =
    sent_from(first, watches, first_too_low_by: first_slip.abs()) + [read(at, "A", 1000 + ran)]
  limit = ran + 4000  // It's never near, so the job isn't flagged for having no port.
  forecast = forecast_of(one_pump(readings, limit), now: at)
  corrected = forecast_of(one_pump(readings + true_ones, limit), now: at)

  // An hour may be lost to rounding, and so may whatever the first moment's reading is too high by.
  starts = (true_ones + readings).filter(reading => reading.at == 0).map(reading => reading.shown)
  least = (1000 + ran - 1) * hour - (starts.max() else panic("there's a reading at hour 0"))
  for outcome in [forecast, corrected] {
    if pump_age(outcome) < least { check_doubts(outcome, [in_doubt_row(1000 + ran, at)]) }
  }

  // Two low values for one moment count as a new counter, which a correction doesn't undo.
  if watches.all(watch => watch.runs + watch.rests > 0) { check_doubts(corrected, []) }
}

// ## A counter in doubt that then goes back

// The 160 is a slip for 1600. P2 was fitted after the reading that's in doubt.
fn after_low_slip(more: [(Int, Int)]) -> Forecast {
  readings = read_all([(-800, 1000), (-700, 1000), (-600, 1000), (-300, 1500), (-200, 160)])
  var records = one_pump(readings + read_all(more), 950, since: -800)
  records.parts.push(pump("P2", 950, -250))
  records.swaps.push(swap_on("Alba", -250, fitted: "P2"))
  forecast_of(records)
}

test "a reading that's taken for a new counter doesn't end the doubt, and nor do those after it" {
  check_pump(after_low_slip([]), 600, "Oslo")
  check_doubts(after_low_slip([]), [in_doubt_row(1500, -300)])

  check_pump(after_low_slip([(-100, 170)]), 510, "Oslo")
  check_doubts(after_low_slip([(-100, 170)]), [in_doubt_row(1500, -300)])
}

test "corrections clear a doubt that has stayed" {
  forecast = after_low_slip([(-700, 1100), (-600, 1200)])
  check_pump(forecast, 800, "Vigo")
  check_doubts(forecast, [])

  check_doubts(after_low_slip([(-300, 1200)]), [])
}

test "a counter keeps one row, for its last reading in doubt" {
  check_doubts(after_low_slip([(-100, 900)]), [in_doubt_row(900, -100, "P1, P2")])
  check_doubts(after_low_slip([(-100, 900), (-50, 10)]), [in_doubt_row(900, -100, "P1, P2")])
  check_doubts(after_low_slip([(-100, 900), (-50, 170)]), [in_doubt_row(1500, -300)])
}

test "a low reading that's set aside doesn't keep a doubt" {
  check_doubts(after_low_slip([(0, 1550)]), [])
}

test "a correction with the same time ends the doubt, though it goes back" {
  readings = read_all([(-300, 1000), (-200, 1090), (-100, 10500), (-100, 1050)])
  forecast = forecast_of(one_pump(readings, 450, since: -300))
  check_pump(forecast, 290, "Vigo")
  check_doubts(forecast, [])
}

test "correcting only the reading that went back ends the doubt too" {
  check_pump(after_low_slip([(-200, 1600)]), 600, "Oslo")
  check_doubts(after_low_slip([(-200, 1600)]), [])
}

type Watches = List<Watch> where it.size <= 10

test "a part has the same hours and flag whether a replacement is reported or only guessed" (
  earlier: Watches,
  later: Watches,
) {
  on_old = sent_from(read(0, "A", 1000), earlier)
  reported = forecast_of(one_pump(on_old + sent_from(read(200, "B", 100), later)), now: 400)
  on_new = sent_from(read(200, "A", 100), later)
  guessed = forecast_of(one_pump(on_old + on_new), now: 400)
  expect guessed.jobs == reported.jobs

  // With one name there's one row, which is the later.
  check_doubts(
    guessed,
    rows(reported, in_doubt_title).last_items(1).map(row => row.replace(" B ", " A ")),
  )
}
