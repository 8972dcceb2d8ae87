// What wrong readings, and their corrections, do to a part's hours. Times and counter values are in
// hours here.
import ./counters { Reading, ReadingToCheck }
import ./forecast { Forecast, Records, Swap }
import ./helpers {
  Length, Slip, check_doubts, check_pump, forecast_of, in_doubt_row, one_pump, pump_age, read,
  read_all, swap_on, to_check,
}
import ./units { hour }

// ## Readings that are too low

// The pump was overhauled at hour 0.
fn forecast_from(readings: [Reading], fitted_at: Int = 0, now: Int = 500) -> Forecast {
  changes: List<Swap> = [swap_on("Alba", fitted_at, fitted: "P1")]
  forecast_of(Records { ..one_pump(readings), swaps: changes }, now)
}

// The reading at hour 200 should have been 41060.
fn with_slip(at_300: Int = 41090) -> List<Reading> {
  read_all([(0, 41000), (100, 41030), (200, 4106), (300, at_300), (400, 41120), (500, 41150)])
}

const slip_listed: ReadingToCheck = :went_back(read(200, "A", 4106))

test "a digit that's dropped in week 10 doesn't make a pump overdue in week 52" {
  readings = List.filled_by(
    53,
    week => read(week * 168, "A", if week == 10 { 4156 } else { 41000 + week * 56 }),
  )
  forecast = forecast_from(readings, now: 52 * 168)
  expect pump_age(forecast) == 2912 * hour
  expect forecast.jobs[0].last_read == forecast.now
  expect not forecast.has_flags()
}

test "the good readings after a mistyped one are used" {
  forecast = forecast_from(with_slip())
  expect pump_age(forecast) == 150 * hour
  expect forecast.jobs[0].last_read == 500 * hour
  expect to_check(forecast) == [slip_listed]
}

test "a part that's fitted after a mistyped reading doesn't suffer from it" {
  expect pump_age(forecast_from(with_slip(), fitted_at: 300)) == 60 * hour
  expect pump_age(forecast_from(with_slip(), fitted_at: 280)) == 80 * hour
}

test "a correction can arrive before or after the mistyped reading" {
  correction = read_all([(200, 41060)])
  forecast = forecast_from(each(with_slip() + correction, correction + with_slip()))
  expect pump_age(forecast) == 150 * hour
  expect to_check(forecast) == [slip_listed]
}

test "readings from the future can't show that a low one was mistyped" {
  forecast = forecast_from(with_slip(), now: 200)
  expect pump_age(forecast) == 130 * hour
  expect forecast.jobs[0].last_read == 200 * hour
  expect to_check(forecast)
    == [slip_listed] + with_slip()[3..].map(reading => ReadingToCheck.in_future(reading))
}

test "a counter that was replaced without a new name keeps the part's age" {
  readings = read_all([(0, 900), (100, 930), (200, 20), (300, 50), (500, 110)])
  expect pump_age(forecast_from(readings)) == 220 * hour
}

test "a low reading is a new counter for as long as the next could have followed from it" {
  (low, hours) = each((990, 290), (989, 150))
  forecast = forecast_from(read_all([(0, 1000), (100, 1030), (200, low), (300, 1090), (500, 1150)]))
  expect pump_age(forecast) == hours * hour
  expect to_check(forecast) == [:went_back(read(200, "A", low))]
}

test "the reading after a mistyped one is judged as any other is" {
  forecast = forecast_from(with_slip(at_300: 410900))
  expect pump_age(forecast) == 150 * hour
  expect to_check(forecast) == [slip_listed, :ahead_of_clock(read(300, "A", 410900))]
}

test "another counter can't show that a low reading was mistyped" {
  forecast = forecast_from(with_slip()[..3] + [read(300, "B", 50000), read(500, "B", 50060)])
  expect pump_age(forecast) == 290 * hour
}

// The engine ran nonstop, and the reading at hour 100 is the one before sent again.
fn with_stale_value() -> List<Reading> {
  read_all([(0, 1000), (100, 1000), (200, 1200), (300, 1300), (500, 1500)])
}

test "a value that's sent again the next time costs a part none of its hours" {
  now = each(200, 300, 500)
  expect pump_age(forecast_from(with_stale_value(), now: now)) == now * hour
  expect forecast_from(with_stale_value()).jobs[0].last_read == 500 * hour
}

test "nor are they lost when the counter is then replaced" {
  readings = with_stale_value()[..4] + [read(300, "B", 0), read(500, "B", 10)]
  expect pump_age(forecast_from(readings)) == 310 * hour
}

// The engine ran nonstop, and its counter shows whole hours.
test "a replacement without a new name resets no age after a reading that's an hour over" {
  forecast = forecast_from(read_all([(0, 0), (400, 401), (500, 50)]))
  expect pump_age(forecast) == 500 * hour
  expect to_check(forecast) == [:went_back(read(500, "A", 50))]
}

// ## Corrected readings

test "correcting two readings in a row takes no hours away" {
  readings = read_all([(-1000, 900), (-300, 1200), (0, 13000)])
  uncorrected = forecast_of(one_pump(readings, 450, since: -300))
  check_pump(uncorrected, 300, "Vigo")
  check_doubts(uncorrected, [in_doubt_row(13000, 0)])

  (first, second, hours, port) =
    each((1000, 1300, 300, "Vigo"), (1000, 1301, 300, "Vigo"), (1050, 1250, 200, "Cork"))
  forecast =
    forecast_of(one_pump(readings + read_all([(-300, first), (0, second)]), 450, since: -300))
  check_pump(forecast, hours, port)
  expect to_check(forecast) == [:went_back(read(-300, "A", first)), :ahead_of_clock(readings[2])]
  check_doubts(forecast, [])
}

test "a right value that's set aside doesn't count if the next time has just one value" {
  readings = read_all([(-1000, 900), (-300, 1200), (-300, 1000), (0, 1301)])
  check_pump(forecast_of(one_pump(readings, 450, since: -300)), 101, "Oslo")
}

test "low values that were corrected add no hours that the clock rules out" {
  readings =
    read_all([(-300, 1000), (-200, 103), (-200, 1030), (-100, 106), (-100, 1060), (0, 1090)])
  forecast = forecast_of(one_pump(readings, 450, since: -300))
  check_pump(forecast, 90, "Oslo")
  check_doubts(forecast, [])
}

// The engine runs and then rests. Its true reading is sent, and maybe a wrong one with that time.
data Corrected { runs: Length, rests: Length, off_by: Slip }
type Corrections = List<Corrected> where it.size <= 8

test "once every reading is corrected, a part keeps its hours whichever two it ran between" (
  steps: Corrections,
) {
  var at = 0, shown = 1000, true_ones = List<Reading>(), wrong_ones = List<Reading>()
  for step in steps {
    at += step.runs + step.rests + 1
    shown += step.runs
    true_ones.push(read(at, "A", shown))
    wrong_ones.push(read(at, "A", shown + step.off_by))
  }

  var records = one_pump(wrong_ones + true_ones)
  for i, first in true_ones {
    for last in true_ones[i + 1..] {
      records.swaps = [
        swap_on("Alba", first.at / hour, fitted: "P1"),
        swap_on("Alba", last.at / hour, removed: "P1"),
      ]

      // An hour may be lost to rounding.
      expect forecast_of(records, now: at).stored[0].age >= last.shown - first.shown - hour
    }
  }
}
