// A replaced counter that's still reported. Times and counter values are in hours here.
import ./counters { Reading, ReadingToCheck }
import ./forecast { Forecast }
import ./helpers {
  Length, Pick, check_doubts, check_pump, forecast_of, one_pump, pump_age, read, read_all, rows,
  to_check, to_check_title,
}
import ./units { hour, time_text }

fn replaced_row(at: Int, counter: Str = "A", shown: Int = 1000) -> Text {
  "Alba/main counter {counter} read {shown}.0 at {time_text(at * hour)}, after it was replaced"
}

test "a replaced counter that's still reported doesn't overrule the new one" {
  (hours, port) = each((300, "Vigo"), (200, "Cork"))
  stopped = read_all([(-300, 1000), (-250, 1000), (-50, 1000)])
  forecast =
    forecast_of(one_pump(stopped + [read(-300, "B", 0), read(0, "B", hours)], 450, since: -300))
  check_pump(forecast, hours, port)
  expect rows(forecast, to_check_title) == [replaced_row(-250)]
  check_doubts(forecast, [])
}

test "a repeated value means an idle engine only until there's a newer counter" {
  stopped = read_all([(-400, 900), (-300, 1000), (-150, 1000), (-50, 1000)])
  forecast =
    forecast_of(one_pump(stopped + [read(-300, "B", 0), read(-200, "B", 100)], 450, since: -300))
  check_pump(forecast, 300, "Vigo")
  expect forecast.jobs[0].last_read == -200 * hour
  expect rows(forecast, to_check_title) == [replaced_row(-150)]
  check_doubts(forecast, [])

  idle = forecast_of(one_pump(stopped, 450, since: -300))
  check_pump(idle, 50, "Oslo")
  expect rows(idle, to_check_title).is_empty()
  check_doubts(idle, [])
}

test "a stopped counter passes for the newer if it was first read with it, and is read last" {
  stopped = read_all([(-300, 1000), (-150, 1000), (0, 1000)])
  forecast =
    forecast_of(one_pump(stopped + [read(-300, "B", 0), read(-100, "B", 200)], 450, since: -300))
  check_pump(forecast, 150, "Cork")
  expect rows(forecast, to_check_title).is_empty()
}

test "each replaced counter is listed once, by its first repeat" {
  a = read_all([(-400, 900), (-300, 1000), (-250, 1000)])
  b = [read(-300, "B", 0), read(-200, "B", 40), read(-150, "B", 40), read(-100, "B", 40)]
  c = [read(-200, "C", 0), read(0, "C", 60)]
  forecast = forecast_of(one_pump(a + b + c, 350, since: -300))
  check_pump(forecast, 100, "Cork")
  expect rows(forecast, to_check_title) == [replaced_row(-250), replaced_row(-150, "B", 40)]
  check_doubts(forecast, [])
}

test "a low reading from before the replacement adds its row, and changes nothing else" {
  good =
    read_all([(-400, 900), (-300, 1000), (-100, 1000)]) + [read(-300, "B", 0), read(0, "B", 200)]
  forecast = forecast_of(one_pump(good + [read(-350, "A", 95)], 550, since: -400))
  check_pump(forecast, 300, "Cork")
  check_doubts(forecast, [])

  low_row = "Alba/main counter A read 95.0 at {time_text(-350 * hour)}, which is less than before"
  expect rows(forecast, to_check_title) == [low_row, replaced_row(-100)]
  expect forecast_of(one_pump(good, 550, since: -400))
    == Forecast { ..forecast, to_check: forecast.to_check[1..] }
}

test "a low reading can change the hours if it hides that a high one is repeated" {
  stopped = read_all([(-400, 900), (-300, 1000), (-250, 1010), (-240, 1050), (-50, 1050)])
  readings = stopped + [read(-300, "B", 0), read(0, "B", 300)]
  check_pump(forecast_of(one_pump(readings, 450, since: -300)), 300, "Vigo")

  forecast = forecast_of(one_pump(readings + [read(-200, "A", 105)], 450, since: -300))
  check_pump(forecast, 140, "Oslo")
  check_doubts(forecast, [])
}

// The engine runs and then rests. Then its counter may be read or replaced, and one of those that
// came out earlier may be reported.
data Shift { runs: Length, rests: Pick, ending: Ending, reported: Pick? }
type Ending = unread | counter_read | replaced(is_old_one_read: Bool)

// The readings of the counters in use, those of the stopped ones, and the hours that were run.
data Logbook { now: Int = 0, live: List<Reading>, stopped: List<Reading> = [], ran: Int = 0 }

fn Logbook.of(shifts: [Shift]) -> Logbook {
  var book = Logbook { live: [read(0, "0", 1000)] }, taken_out = List<Reading>()
  for shift in shifts {
    book.now += shift.runs + shift.rests + 1
    book.ran += shift.runs
    if shift.reported is some(pick) and taken_out.get(taken_out.size - 1 - pick) is some(last) {
      book.stopped.push(Reading { ..last, at: book.now * hour })
    }

    reading = read(book.now, "{taken_out.size}", 1000 + book.ran)
    if shift.ending is :counter_read | :replaced(true) { book.live.push(reading) }
    if shift.ending is :replaced(_) {
      taken_out.push(reading)
      book.live.push(Reading { ..reading, counter: "{taken_out.size}" })
    }
  }

  book
}

// Whether a stopped counter's final value had been read before.
fn Logbook.is_old_news(self, reading: Reading) -> Bool {
  (@live + @stopped).any(earlier => {
    earlier.at < reading.at and Reading { ..earlier, at: reading.at } == reading
  })
}

test "however long replaced counters are reported, a part keeps its hours" (shifts: List<Shift>) {
  book = Logbook.of(shifts)
  forecast = forecast_of(one_pump(book.live + book.stopped), now: book.now)
  expect pump_age(forecast) >= book.ran * hour
  expect forecast.in_doubt.is_empty()

  news = book.stopped.filter(reading => not book.is_old_news(reading))
  expect forecast.jobs == forecast_of(one_pump(book.live + news), now: book.now).jobs

  again = book.stopped.filter(reading => book.is_old_news(reading))
  expected = again.group_by(reading => reading.counter).map((name, sent) => {
    value = "{sent[0].shown / hour}.0 at {time_text(sent[0].at)}"
    "Alba/main counter {name} read {value}, after it was replaced"
  })

  expect rows(forecast, to_check_title) == expected
}

test "a low reading from when its counter was in use is as if it had never been sent" (
  shifts: List<Shift>,
  thirds_along: Pick,
) {
  book = Logbook.of(shifts)
  sent = book.live + book.stopped
  unsent = forecast_of(one_pump(sent), now: book.now)
  for i in 1..book.live.size {
    (before, after) = (book.live[i - 1], book.live[i])
    if before.counter != after.counter { continue }

    // It can only be set aside if no other counter's reading is used between the two.
    if book.stopped.any(other => before.at < other.at <= after.at and not book.is_old_news(other)) {
      continue
    }

    at = before.at + (after.at - before.at) / 3 * thirds_along
    slip = Reading { at, counter: before.counter, shown: before.shown / 10 }
    forecast = forecast_of(one_pump(sent + [slip]), now: book.now)
    expect to_check(forecast) == [ReadingToCheck.went_back(slip)] + to_check(unsent)
    expect Forecast { ..forecast, to_check: unsent.to_check } == unsent
  }
}

test "a mistyped reading between a replaced counter's reports takes no hours away" (
  shifts: List<Shift>,
  is_too_high: Bool,
  is_corrected: Bool,
) {
  book = Logbook.of(shifts)
  unsent = forecast_of(one_pump(book.live + book.stopped), now: book.now)
  for i in 1..book.stopped.size {
    (before, after) = (book.stopped[i - 1], book.stopped[i])
    if before.counter != after.counter { continue }

    right = if is_too_high { after } else { before }
    slip = Reading {
      at: if is_corrected { right.at } else { (before.at + after.at) / 2 },
      counter: right.counter,
      shown: if is_too_high { right.shown * 10 } else { right.shown / 10 },
    }

    forecast = forecast_of(one_pump(book.live + book.stopped + [slip]), now: book.now)
    expect pump_age(forecast) >= book.ran * hour
    if is_corrected { expect forecast.in_doubt.is_empty() }

    // It can only be set aside if it's compared with the reading before it.
    is_interrupted = book.live.any(reading => before.at <= reading.at < after.at)
    if not is_interrupted and not book.is_old_news(before) {
      listed: ReadingToCheck = if is_too_high { :ahead_of_clock(slip) } else { :went_back(slip) }
      expect forecast.jobs == unsent.jobs and forecast.in_doubt.is_empty()
      expect to_check(forecast) == [listed] + to_check(unsent)
    }
  }
}
