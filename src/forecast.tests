// Times and counter values are in hours here.
import random
import ./helpers {
  call_at, forecast_of, in_doubt, one_pump, problems, pump, read, read_all, rows, ship, swap_on,
  tables, to_check,
}
import ./report
import ./units { Period, hour, time_text }

fn main_of(name: Str) -> EngineId { EngineId { ship: name, engine: "main" } }

// Alba's counter was replaced at hour 20. Both ships' engines rest in port.
fn at_hour_100(listed: [Part], changes: [Swap]) -> Forecast {
  replaced = [read(0, "A", 900), read(20, "A", 910), read(20, "B", 0), read(100, "B", 15)]
  var ships: List<Ship> = [
    ship("Alba", [call_at("Vigo", 110)], replaced),
    ship("Brea", [call_at("Cork", 110)], read_all([(0, 0), (60, 50), (100, 57)])),
  ]
  for edit each_ship in ships { each_ship.engines[0].duty.in_port = 0 }
  forecast_of(Records { ships, parts: listed, swaps: changes }, now: 100)
}

test "a part takes its age from ship to ship, and its job goes to the ship that it's on" {
  changes = [
    swap_on("Alba", 0, fitted: "P1"),
    swap_on("Alba", 40, removed: "P1", fitted: "P2"),
    swap_on("Brea", 60, fitted: "P1"),
  ]
  forecast = at_hour_100([pump("P1", 100), pump("P2", 100), pump("P3")], changes)
  expect forecast.jobs.map(job => job.outlook.age / hour) == [10 + 15 + 7, 15]
  expect forecast.jobs[0].outlook.due?.at == (100 + 68 + 24) * hour
  expect forecast.jobs[0].placement is :at_port(Call { port: "Cork", .. }, none)
  expect forecast.stored == [Outlook { part: pump("P3"), age: 0, due: none }]
  expect not forecast.has_flags()
}

test "an overhaul restarts the age" {
  forecast = at_hour_100([pump("P1", overhauled: 60)], [swap_on("Brea", 0, fitted: "P1")])
  expect forecast.jobs[0].outlook.age == 7 * hour
}

test "a job with no port in time raises a flag, and a worn part in storage doesn't" {
  fitting = swap_on("Brea", 0, fitted: "P1")
  expect at_hour_100([pump("P1", limit: 60)], [fitting]).has_flags()

  removal = swap_on("Brea", 90, removed: "P1")
  expect not at_hour_100([pump("P1", limit: 1)], [fitting, removal]).has_flags()
}

test "time in an engine that has left the fleet counts in full" {
  changes = [swap_on("Sold", 10, fitted: "P1"), swap_on("Sold", 30, removed: "P1")]
  forecast = at_hour_100([pump("P1")], changes)
  expect forecast.stored[0].age == 20 * hour
  expect forecast.unknown_engines == Map.of_pairs([(main_of("Sold"), Set.of(["P1"]))])
}

test "bad records flag their own part and no other" {
  changes = [
    swap_on("Alba", 10, removed: "scrapped", fitted: "good"),
    swap_on("Alba", 10, removed: "lost", fitted: "unlisted"),
    swap_on("Sold", 10, fitted: "away"),
  ]
  listed = [pump("good"), pump("lost"), pump("away"), pump("early", overhauled: 101)]
  forecast = at_hour_100(listed, changes)
  expect forecast.jobs.size == 1 and forecast.has_flags()
  expect forecast.problems is [
    ("lost", :conflict(:not_fitted(_))),
    ("away", :in_unknown_engine(_)),
    ("early", :overhauled_in_future(_)),
    ("unlisted", :not_listed(_)),
  ]
}

test "an unlisted part isn't taken as scrapped by a removal that's in the future" {
  changes = [swap_on("Alba", 10, fitted: "P1"), swap_on("Alba", 101, removed: "P1")]
  expect at_hour_100([], changes).problems is [("P1", :conflict(:in_future(_)))]
}

// The part went from Alba to Brea, and its removal from Alba was dated an hour late.
fn late_removal() -> List<Swap> {
  [
    swap_on("Alba", 0, fitted: "P1"),
    swap_on("Brea", 20, fitted: "P1"),
    swap_on("Alba", 21, removed: "P1"),
  ]
}

test "an overhaul doesn't put a part in storage that was never removed from its last engine" {
  forecast = at_hour_100([pump("P1", overhauled: each(21, 60))], late_removal())
  expect forecast.stored.is_empty() and forecast.problems is [("P1", _)]
}

test "an unlisted part isn't taken as scrapped by a removal from another engine" {
  expect at_hour_100([], late_removal()).problems == [("P1", :not_listed(main_of("Brea")))]
}

// ## Readings that are too low

// The pump was overhauled at hour 0.
fn forecast_from(readings: [Reading], fitted_at: Int = 0, now: Int = 500) -> Forecast {
  changes: List<Swap> = [swap_on("Alba", fitted_at, fitted: "P1")]
  forecast_of(Records { ..one_pump(readings), swaps: changes }, now)
}

fn Forecast.pump_age(self) -> Seconds { @jobs[0].outlook.age }
fn Forecast.listed(self) -> List<Doubt> { @doubts.map(((_, doubt)) => doubt) }

// The reading at hour 200 should have been 41060.
fn with_slip(at_300: Int = 41090) -> List<Reading> {
  read_all([(0, 41000), (100, 41030), (200, 4106), (300, at_300), (400, 41120), (500, 41150)])
}

const slip_listed: Doubt = :went_back(read(200, "A", 4106))

test "a digit that's dropped in week 10 doesn't make a pump overdue in week 52" {
  readings = List.filled_by(
    53,
    week => read(week * 168, "A", if week == 10 { 4156 } else { 41000 + week * 56 }),
  )
  forecast = forecast_from(readings, now: 52 * 168)
  expect forecast.pump_age() == 2912 * hour
  expect forecast.jobs[0].last_read == forecast.now
  expect not forecast.has_flags()
}

test "the good readings after a mistyped one are used" {
  forecast = forecast_from(with_slip())
  expect forecast.pump_age() == 150 * hour
  expect forecast.jobs[0].last_read == 500 * hour
  expect forecast.listed() == [slip_listed]
}

test "a part that's fitted after a mistyped reading doesn't suffer from it" {
  expect forecast_from(with_slip(), fitted_at: 300).pump_age() == 60 * hour
  expect forecast_from(with_slip(), fitted_at: 280).pump_age() == 80 * hour
}

test "a correction can arrive before or after the mistyped reading" {
  correction = read_all([(200, 41060)])
  forecast = forecast_from(each(with_slip() + correction, correction + with_slip()))
  expect forecast.pump_age() == 150 * hour
  expect forecast.listed() == [slip_listed]
}

test "readings from the future can't show that a low one was mistyped" {
  forecast = forecast_from(with_slip(), now: 200)
  expect forecast.pump_age() == 130 * hour
  expect forecast.jobs[0].last_read == 200 * hour
  expect forecast.listed()
    == [slip_listed] + with_slip()[3..].map(reading => Doubt.in_future(reading))
}

test "a counter that was replaced without a new name keeps the part's age" {
  readings = read_all([(0, 900), (100, 930), (200, 20), (300, 50), (500, 110)])
  expect forecast_from(readings).pump_age() == 220 * hour
}

test "a low reading is a new counter for as long as the next could have followed from it" {
  (low, hours) = each((990, 290), (989, 150))
  forecast = forecast_from(read_all([(0, 1000), (100, 1030), (200, low), (300, 1090), (500, 1150)]))
  expect forecast.pump_age() == hours * hour
  expect forecast.listed() == [:went_back(read(200, "A", low))]
}

test "the reading after a mistyped one is judged as any other is" {
  forecast = forecast_from(with_slip(at_300: 410900))
  expect forecast.pump_age() == 150 * hour
  expect forecast.listed() == [slip_listed, :ahead_of_clock(read(300, "A", 410900))]
}

test "another counter can't show that a low reading was mistyped" {
  forecast = forecast_from(with_slip()[..3] + [read(300, "B", 50000), read(500, "B", 50060)])
  expect forecast.pump_age() == 290 * hour
}

// The engine ran nonstop, and the reading at hour 100 repeats the one before.
fn with_repeat() -> List<Reading> {
  read_all([(0, 1000), (100, 1000), (200, 1200), (300, 1300), (500, 1500)])
}

test "a value that's sent again the next time costs a part none of its hours" {
  now = each(200, 300, 500)
  expect forecast_from(with_repeat(), now: now).pump_age() == now * hour
  expect forecast_from(with_repeat()).jobs[0].last_read == 500 * hour
}

test "nor are they lost when the counter is then replaced" {
  readings = with_repeat()[..4] + [read(300, "B", 0), read(500, "B", 10)]
  expect forecast_from(readings).pump_age() == 310 * hour
}

// The engine ran nonstop, and its counter shows whole hours.
test "a replacement without a new name resets no age after a reading that's an hour over" {
  forecast = forecast_from(read_all([(0, 0), (400, 401), (500, 50)]))
  expect forecast.pump_age() == 500 * hour
  expect forecast.listed() == [:went_back(read(500, "A", 50))]
}

// ## Counters in doubt

// The engine ran nonstop, and the readings at hours 100 and 200 repeat the first.
fn with_two_repeats() -> List<Reading> {
  read_all([(0, 1000), (100, 1000), (200, 1000), (500, 1500)])
}

test "a job that two copied readings send to a port past its limit is flagged" {
  records = one_pump(with_two_repeats(), 600, calls: [call_at("Vigo", 550), call_at("Cork", 700)])
  forecast = forecast_of(records, now: 500)
  expect forecast.has_flags()
  expect report.text(forecast) == """
    Forecast at 1970-01-21 20:00. Times are UTC, and hours are the highest possible.

    FLAGGED: hours in doubt
      Engine     Counter  Reading                     Parts
      Alba/main  A        1500.0 at 1970-01-21 20:00  P1

    Alba at Cork, 1970-01-30 04:00 to 1970-01-31 04:00
      Serial  Kind  Hours  Limit  Due                       Engine     Last reading
      P1      pump  300.0  600.0  1970-02-03 08:00 (hours)  Alba/main  1970-01-09 08:00

    Records to check
      Engine     Problem
      Alba/main  counter A read 1500.0 at 1970-01-21 20:00, a gain of more hours than had passed

    """
}

// Nothing else is flagged in these cases, so the exit code goes by these rows.
fn Forecast.check_doubts(self, expected: [Text]) {
  expect rows(self, helpers.in_doubt) == expected
  expect @has_flags() == not expected.is_empty()
}

fn in_doubt_row(shown: Int, at: Int, serials: Str = "P1") -> Text {
  "Alba/main A {shown}.0 at {time_text(at * hour)} {serials}"
}

test "corrections clear the flag and bring the job forward, in any order" (seed: u64) {
  var readings = with_two_repeats() + read_all([(100, 1100), (200, 1200)]), rng = random.new(seed)
  rng.shuffle(edit readings)
  forecast = forecast_of(
    one_pump(readings, 600, calls: [call_at("Vigo", 550), call_at("Cork", 700)]),
    now: 500,
  )
  expect forecast.pump_age() == 500 * hour
  expect forecast.jobs[0].placement == :at_port(call_at("Vigo", 550), none)
  forecast.check_doubts([])
}

test "two mistyped low readings in a row put the hours in doubt" {
  readings = read_all([(0, 41000), (100, 4110), (200, 4120), (500, 41500)])
  forecast = forecast_of(one_pump(readings), now: 500)
  expect forecast.pump_age() == 410 * hour
  forecast.check_doubts([in_doubt_row(41500, 500)])
}

test "a wrong first reading gives one row, with the latest of those that it sets aside" {
  readings = read_all([(0, 4100), (100, 41030), (200, 41060), (500, 41150)])
  forecast = forecast_of(one_pump(readings), now: 500)
  expect forecast.pump_age() == 500 * hour
  forecast.check_doubts([in_doubt_row(41150, 500)])
}

test "a high latest reading is flagged, unless it's corrected or is in the future" {
  readings = read_all([(0, 41000), (100, 41030), (500, 411500)])
  forecast = forecast_of(one_pump(readings), now: 500)
  expect forecast.pump_age() == 430 * hour
  forecast.check_doubts([in_doubt_row(411500, 500)])

  corrected = forecast_of(one_pump(readings + [read(500, "A", 41150)]), now: 500)
  expect corrected.pump_age() == 150 * hour
  corrected.check_doubts([])

  earlier = forecast_of(one_pump(readings), now: 400)
  expect earlier.pump_age() == 330 * hour
  earlier.check_doubts([])
}

test "a reading that takes the one before it along raises no flag" {
  forecast = forecast_of(one_pump(read_all([(0, 1000), (100, 1000), (500, 1500)])), now: 500)
  expect forecast.pump_age() == 500 * hour
  forecast.check_doubts([])
}

test "a later reading that's used ends the doubt" {
  forecast = forecast_of(one_pump(with_two_repeats() + [read(800, "A", 1550)]), now: 800)
  expect forecast.pump_age() == 550 * hour
  forecast.check_doubts([])
}

// P2 and P3 have only run on counter B since their overhauls.
fn after_replacement() -> Records {
  Records {
    ..one_pump(with_two_repeats() + [read(500, "B", 0), read(800, "B", 100)]),
    parts: [pump("P2"), pump("P3", overhauled: 600)],
    swaps: [swap_on("Alba", 500, fitted: "P2"), swap_on("Alba", 0, fitted: "P3")],
  }
}

test "replacing the counter doesn't end the doubt for the parts that ran on it" {
  var records = after_replacement()
  records.parts += [pump("P1"), pump("P0")]
  records.swaps += [
    swap_on("Alba", 0, fitted: "P1"),
    swap_on("Alba", 0, fitted: "P0"),
    swap_on("Alba", 150, removed: "P0"),
  ]
  forecast = forecast_of(records, now: 800)
  expect forecast.jobs.map(job => job.outlook.age) == [400 * hour, 100 * hour, 100 * hour]
  expect forecast.stored == [Outlook { part: pump("P0"), age: 0, due: none }]
  forecast.check_doubts([in_doubt_row(1500, 500, "P0, P1")])
}

test "a counter in doubt that affects no part is only a record to check" {
  forecast = forecast_of(after_replacement(), now: 800)
  expect forecast.listed() == [:ahead_of_clock(read(500, "A", 1500))]
  forecast.check_doubts([])
}

test "of two high values for the latest moment, the lower is shown" {
  forecast_of(one_pump(with_two_repeats() + [read(500, "A", 1501)]), now: 500)
    .check_doubts([in_doubt_row(1500, 500)])
}

test "a reading from the future doesn't end the doubt" {
  forecast_of(one_pump(with_two_repeats() + [read(800, "A", 1550)]), now: 500)
    .check_doubts([in_doubt_row(1500, 500)])
}

test "a later high reading ends the doubt only if it takes the last one used along" {
  forecast_of(one_pump(with_two_repeats() + [read(600, "A", 1501)]), now: 600).check_doubts([])
  forecast_of(one_pump(with_two_repeats() + [read(600, "A", 1502)]), now: 600)
    .check_doubts([in_doubt_row(1502, 600)])
}

test "a first reading that's too high isn't flagged if the later ones fit it" {
  forecast = forecast_of(one_pump(read_all([(0, 999), (0, 1002), (2, 1002)])), now: 2)
  expect forecast.pump_age() == 0
  forecast.check_doubts([])
}

test "two low values for one moment keep the flag up, even with the right one beside them" {
  forecast_of(one_pump(read_all([(0, 997), (0, 998), (0, 1000), (1, 1001)])), now: 1)
    .check_doubts([in_doubt_row(1001, 1)])
}

test "a reading that follows another counter's is used, so it leaves no doubt" {
  forecast = forecast_of(one_pump(with_two_repeats() + [read(499, "B", 0)]), now: 500)
  expect forecast.pump_age() == 300 * hour and forecast.listed().is_empty()
  forecast.check_doubts([])
}

test "a part that has moved on is named, unless it can't be forecast" {
  var records = one_pump(with_two_repeats())
  records.ships.push(ship("Brea", []))
  records.swaps.push(swap_on("Alba", 150, removed: "P1"))

  var moved = copy records
  moved.swaps.push(swap_on("Brea", 150, fitted: "P1"))
  forecast_of(moved, now: 500).check_doubts([in_doubt_row(1500, 500)])

  records.swaps.push(each(swap_on("Sold", 150, fitted: "P1"), swap_on("Brea", 160, removed: "P1")))
  forecast = forecast_of(records, now: 500)
  expect forecast.problems is [("P1", _)] and rows(forecast, in_doubt).is_empty()
}

// The engine runs and then rests for so many hours, and a reading is sent.
data Watch { runs: Length, rests: Pick, sent: Sent }
type Sent = true_value | last_value_again | off_by(Slip)
type Slip = Int where -40 <= it <= 40

// What's sent for a counter, from its first reading on.
fn sent_from(first: Reading, watches: [Watch], first_too_low_by: Int = 0) -> List<Reading> {
  var right = first
  var readings: List<Reading> = [Reading { ..first, shown: first.shown - first_too_low_by * hour }]
  for watch in watches {
    right.at += (watch.runs + watch.rests) * hour
    right.shown += watch.runs * hour
    shown = match watch.sent {
      :true_value => right.shown
      :last_value_again => readings[readings.size - 1].shown
      :off_by(slip) => right.shown + slip * hour
    }

    readings.push(Reading { ..right, shown })
  }

  readings
}

test "however many readings are wrong, a part keeps its hours or is named until they're corrected" (
  first_slip: Slip,
  watches: List<Watch>,
  last_runs: Length,
) {
  first = read(0, "A", 1000)
  true_ones = sent_from(first, watches.map(watch => Watch { ..watch, sent: :true_value }))
  ran = watches.sum(watch => watch.runs) + last_runs + 1
  at = ran + watches.sum(watch => watch.rests)
  readings =
    sent_from(first, watches, first_too_low_by: first_slip.abs()) + [read(at, "A", 1000 + ran)]
  limit = ran + 4000  // It's never near, so the job isn't flagged for having no port.
  forecast = forecast_of(one_pump(readings, limit), now: at)
  corrected = forecast_of(one_pump(readings + true_ones, limit), now: at)

  // An hour may be lost to rounding, and so may whatever the first moment's reading is too high by.
  starts = (true_ones + readings).filter(reading => reading.at == 0).map(reading => reading.shown)
  least = (1000 + ran - 1) * hour - (starts.max() else panic("there's a reading at hour 0"))
  for outcome in [forecast, corrected] {
    if outcome.pump_age() < least { outcome.check_doubts([in_doubt_row(1000 + ran, at)]) }
  }

  // Two low values for one moment count as a new counter, which a correction doesn't undo.
  if watches.all(watch => watch.runs + watch.rests > 0) { corrected.check_doubts([]) }
}

// ## A replaced counter that's still reported

fn Forecast.check_pump(self, hours: Int, port: Str) {
  expect @pump_age() == hours * hour
  expect @jobs[0].placement.booked_at()?.port == port
}

fn replaced_row(at: Int) -> Text {
  "Alba/main counter A read 1000.0 at {time_text(at * hour)}, after it was replaced"
}

test "a replaced counter that's still reported doesn't overrule the new one" {
  (hours, port) = each((300, "Vigo"), (200, "Cork"))
  stopped = read_all([(-300, 1000), (-250, 1000), (-50, 1000)])
  forecast =
    forecast_of(one_pump(stopped + [read(-300, "B", 0), read(0, "B", hours)], 450, since: -300))
  forecast.check_pump(hours, port)
  expect rows(forecast, to_check) == [replaced_row(-250)]
  forecast.check_doubts([])
}

test "a repeated value means an idle engine only until there's a newer counter" {
  stopped = read_all([(-400, 900), (-300, 1000), (-150, 1000), (-50, 1000)])
  forecast =
    forecast_of(one_pump(stopped + [read(-300, "B", 0), read(-200, "B", 100)], 450, since: -300))
  forecast.check_pump(300, "Vigo")
  expect forecast.jobs[0].last_read == -200 * hour
  expect rows(forecast, to_check) == [replaced_row(-150)]
  forecast.check_doubts([])

  idle = forecast_of(one_pump(stopped, 450, since: -300))
  idle.check_pump(50, "Oslo")
  expect rows(idle, to_check).is_empty()
  idle.check_doubts([])
}

test "a stopped counter passes for the newer if it was first read with it, and is read last" {
  stopped = read_all([(-300, 1000), (-150, 1000), (0, 1000)])
  forecast =
    forecast_of(one_pump(stopped + [read(-300, "B", 0), read(-100, "B", 200)], 450, since: -300))
  forecast.check_pump(150, "Cork")
  expect rows(forecast, to_check).is_empty()
}

// The engine runs and then rests. Then its counter may be read or replaced, and one of those that
// came out earlier may be reported.
data Shift { runs: Length, rests: Pick, ending: Ending, reported: Pick? }
type Ending = unread | counter_read | replaced(is_old_one_read: Bool)

// The readings of the counters in use, those of the stopped ones, and the hours that were run.
data Logbook { now: Int = 0, live: List<Reading>, stopped: List<Reading> = [], ran: Int = 0 }

fn Logbook.of(shifts: [Shift]) -> Logbook {
  var book = Logbook { live: [read(0, "0", 1000)] }, taken_out = List<Reading>()
  for shift in shifts {
    book.now += shift.runs + shift.rests + 1
    book.ran += shift.runs
    if shift.reported is some(pick) and taken_out.get(taken_out.size - 1 - pick) is some(last) {
      book.stopped.push(Reading { ..last, at: book.now * hour })
    }

    reading = read(book.now, "{taken_out.size}", 1000 + book.ran)
    if shift.ending is :counter_read | :replaced(true) { book.live.push(reading) }
    if shift.ending is :replaced(_) {
      taken_out.push(reading)
      book.live.push(Reading { ..reading, counter: "{taken_out.size}" })
    }
  }

  book
}

// Whether a stopped counter's final value had been read before.
fn Logbook.is_old_news(self, reading: Reading) -> Bool {
  (@live + @stopped).any(earlier => {
    earlier.at < reading.at and Reading { ..earlier, at: reading.at } == reading
  })
}

test "however long replaced counters are reported, a part keeps its hours" (shifts: List<Shift>) {
  book = Logbook.of(shifts)
  forecast = forecast_of(one_pump(book.live + book.stopped), now: book.now)
  expect forecast.pump_age() >= book.ran * hour
  expect forecast.in_doubt.is_empty()

  news = book.stopped.filter(reading => not book.is_old_news(reading))
  expect forecast.jobs == forecast_of(one_pump(book.live + news), now: book.now).jobs

  again = book.stopped.filter(reading => book.is_old_news(reading))
  expected = again.group_by(reading => reading.counter).map((name, sent) => {
    value = "{sent[0].shown / hour}.0 at {time_text(sent[0].at)}"
    "Alba/main counter {name} read {value}, after it was replaced"
  })

  expect rows(forecast, to_check) == expected
}

test "a mistyped reading between a replaced counter's reports takes no hours away" (
  shifts: List<Shift>,
  is_too_high: Bool,
  is_corrected: Bool,
) {
  book = Logbook.of(shifts)
  unsent = forecast_of(one_pump(book.live + book.stopped), now: book.now)
  for i in 1..book.stopped.size {
    (before, after) = (book.stopped[i - 1], book.stopped[i])
    if before.counter != after.counter { continue }

    right = if is_too_high { after } else { before }
    slip = Reading {
      at: if is_corrected { right.at } else { (before.at + after.at) / 2 },
      counter: right.counter,
      shown: if is_too_high { right.shown * 10 } else { right.shown / 10 },
    }

    forecast = forecast_of(one_pump(book.live + book.stopped + [slip]), now: book.now)
    expect forecast.pump_age() >= book.ran * hour
    if is_corrected { expect forecast.in_doubt.is_empty() }

    // It can only be set aside if it's compared with the reading before it.
    is_interrupted = book.live.any(reading => before.at <= reading.at < after.at)
    if not is_interrupted and not book.is_old_news(before) {
      listed: Doubt = if is_too_high { :ahead_of_clock(slip) } else { :went_back(slip) }
      expect forecast.jobs == unsent.jobs and forecast.in_doubt.is_empty()
      expect forecast.listed() == [listed] + unsent.listed()
    }
  }
}

// ## Corrected readings

test "correcting two readings in a row takes no hours away" {
  readings = read_all([(-1000, 900), (-300, 1200), (0, 13000)])
  uncorrected = forecast_of(one_pump(readings, 450, since: -300))
  uncorrected.check_pump(300, "Vigo")
  uncorrected.check_doubts([in_doubt_row(13000, 0)])

  (first, second, hours, port) =
    each((1000, 1300, 300, "Vigo"), (1000, 1301, 300, "Vigo"), (1050, 1250, 200, "Cork"))
  forecast =
    forecast_of(one_pump(readings + read_all([(-300, first), (0, second)]), 450, since: -300))
  forecast.check_pump(hours, port)
  expect forecast.listed() == [:went_back(read(-300, "A", first)), :ahead_of_clock(readings[2])]
  forecast.check_doubts([])
}

test "a right value that's set aside doesn't count if the next time has just one value" {
  readings = read_all([(-1000, 900), (-300, 1200), (-300, 1000), (0, 1301)])
  forecast_of(one_pump(readings, 450, since: -300)).check_pump(101, "Oslo")
}

test "low values that were corrected add no hours that the clock rules out" {
  readings =
    read_all([(-300, 1000), (-200, 103), (-200, 1030), (-100, 106), (-100, 1060), (0, 1090)])
  forecast = forecast_of(one_pump(readings, 450, since: -300))
  forecast.check_pump(90, "Oslo")
  forecast.check_doubts([])
}

// The engine runs and then rests. Its true reading is sent, and maybe a wrong one with that time.
data Corrected { runs: Length, rests: Length, off_by: Slip }
type Corrections = List<Corrected> where it.size <= 8

test "once every reading is corrected, a part keeps its hours whichever two it ran between" (
  steps: Corrections,
) {
  var at = 0, shown = 1000, true_ones = List<Reading>(), wrong_ones = List<Reading>()
  for step in steps {
    at += step.runs + step.rests + 1
    shown += step.runs
    true_ones.push(read(at, "A", shown))
    wrong_ones.push(read(at, "A", shown + step.off_by))
  }

  var records = one_pump(wrong_ones + true_ones)
  for i, first in true_ones {
    for last in true_ones[i + 1..] {
      records.swaps = [
        swap_on("Alba", first.at / hour, fitted: "P1"),
        swap_on("Alba", last.at / hour, removed: "P1"),
      ]

      // An hour may be lost to rounding.
      expect forecast_of(records, now: at).stored[0].age >= last.shown - first.shown - hour
    }
  }
}

// ## A counter in doubt that then goes back

// The 160 is a slip for 1600. P2 was fitted after the reading that's in doubt.
fn after_low_slip(more: [(Int, Int)]) -> Forecast {
  readings = read_all([(-800, 1000), (-700, 1000), (-600, 1000), (-300, 1500), (-200, 160)])
  var records = one_pump(readings + read_all(more), 950, since: -800)
  records.parts.push(pump("P2", 950, -250))
  records.swaps.push(swap_on("Alba", -250, fitted: "P2"))
  forecast_of(records)
}

test "a reading that's taken for a new counter doesn't end the doubt, and nor do those after it" {
  after_low_slip([]).check_pump(600, "Oslo")
  after_low_slip([]).check_doubts([in_doubt_row(1500, -300)])

  after_low_slip([(-100, 170)]).check_pump(510, "Oslo")
  after_low_slip([(-100, 170)]).check_doubts([in_doubt_row(1500, -300)])
}

test "corrections clear a doubt that has stayed" {
  forecast = after_low_slip([(-700, 1100), (-600, 1200)])
  forecast.check_pump(800, "Vigo")
  forecast.check_doubts([])

  after_low_slip([(-300, 1200)]).check_doubts([])
}

test "a counter keeps one row, for its last reading in doubt" {
  after_low_slip([(-100, 900)]).check_doubts([in_doubt_row(900, -100, "P1, P2")])
  after_low_slip([(-100, 900), (-50, 10)]).check_doubts([in_doubt_row(900, -100, "P1, P2")])
  after_low_slip([(-100, 900), (-50, 170)]).check_doubts([in_doubt_row(1500, -300)])
}

test "a low reading that's set aside doesn't keep a doubt" {
  after_low_slip([(0, 1550)]).check_doubts([])
}

test "a correction with the same time ends the doubt, though it goes back" {
  readings = read_all([(-300, 1000), (-200, 1090), (-100, 10500), (-100, 1050)])
  forecast = forecast_of(one_pump(readings, 450, since: -300))
  forecast.check_pump(290, "Vigo")
  forecast.check_doubts([])
}

test "correcting only the reading that went back ends the doubt too" {
  after_low_slip([(-200, 1600)]).check_pump(600, "Oslo")
  after_low_slip([(-200, 1600)]).check_doubts([])
}

type Watches = List<Watch> where it.size <= 10

test "a part has the same hours and flag whether a replacement is reported or only guessed" (
  earlier: Watches,
  later: Watches,
) {
  on_old = sent_from(read(0, "A", 1000), earlier)
  reported = forecast_of(one_pump(on_old + sent_from(read(200, "B", 100), later)), now: 400)
  on_new = sent_from(read(200, "A", 100), later)
  guessed = forecast_of(one_pump(on_old + on_new), now: 400)
  expect guessed.jobs == reported.jobs

  // With one name there's one row, which is the later.
  guessed.check_doubts(rows(reported, in_doubt).last_items(1).map(row => row.replace(" B ", " A ")))
}

// ## A fleet that's played out an hour at a time, so that each part's true age is known

type Pick = Int where 0 <= it <= 2

type Event =
  | pass_hour(runs: Bool, other_runs: Bool)
  | take_reading(on_first: Bool)
  | replace_counter(on_first: Bool, shown: Pick)
  | move_part(part: Pick, to: Pick)  // 2 is storage.
  | overhaul(part: Pick)

// A record of something that never happened.
type BadSwap = removed_from_elsewhere | fitted_again(on_first: Bool) | dated_next_year

// The bad swap is only sent if `chance` is 0, or there would be few parts left to forecast.
data Step { event: Event, chance: Chance, part: Pick, bad_swap: BadSwap }
type Chance = Int where 0 <= it <= 9

type World {
  now: Int = 0,
  counters: [(Int, Int); 2] = [(0, 500), (0, 0)],  // each engine's counter number and value
  readings: [List<Reading>; 2] = [[], []],
  changes: List<Swap> = [],
  places: [Int; 3] = [2; 3],
  ages: [Int; 3] = [0; 3],
  hours_fitted: [Int; 3] = [0; 3],
  past_places: List<[Int; 3]> = [],  // for each hour so far
  overhauled: [Int; 3] = [0; 3],
  is_muddled: [Bool; 3] = [false; 3],  // It has had a bad swap since its overhaul.
  is_postdated: [Bool; 3] = [false; 3],
}

fn World.read_counter(edit self, engine: Int) {
  (number, shown) = @counters[engine]
  @readings[engine].insert(0, read(@now, "{number}", shown))
}

fn World.pass_hour(edit self, runs: [Bool; 2], reads_hourly: Bool) {
  if reads_hourly {
    for engine in 0..2 { @read_counter(engine) }
  }

  @now += 1
  @past_places.push(@places)
  for engine in 0..2 {
    if runs[engine] { @counters[engine].1 += 1 }
    for part in 0..3 {
      if @places[part] != engine { continue }
      @hours_fitted[part] += 1
      if runs[engine] { @ages[part] += 1 }
    }

    if reads_hourly { @read_counter(engine) }
  }
}

fn World.apply(edit self, event: Event, reads_hourly: Bool) {
  match event {
    :pass_hour(runs, other_runs) => @pass_hour([runs, other_runs], reads_hourly)
    :take_reading(on_first) => @read_counter(if on_first { 0 } else { 1 })
    :replace_counter(on_first, shown) => {
      edit counter = @counters[if on_first { 0 } else { 1 }]
      counter = (counter.0 + 1, shown)
    }
    :move_part(part, to) => {
      if @places[part] < 2 {
        @changes.push(swap_on("{@places[part]}", @now, removed: "{part}"))
      }

      if to < 2 { @changes.push(swap_on("{to}", @now, fitted: "{part}")) }
      @places[part] = to
      @pass_hour([true, false], reads_hourly)  // A part isn't moved twice in one moment.
    }
    :overhaul(part) => {
      // A part is overhauled where it is, unless its records are wrong. Then it's sent ashore.
      if @is_muddled[part] {
        @changes.push(swap_on("{@places[part] % 2}", @now, removed: "{part}"))
        @places[part] = 2
      }

      @overhauled[part] = @now
      @ages[part] = 0
      @hours_fitted[part] = 0
      @is_muddled[part] = false
    }
  }
}

fn World.send_bad_swap(edit self, part: Int, bad: BadSwap, reads_hourly: Bool) {
  @pass_hour([true, true], reads_hourly)
  match bad {
    :removed_from_elsewhere => {
      @changes.push(swap_on(if @places[part] == 0 { "1" } else { "0" }, @now, removed: "{part}"))
      @is_muddled[part] = true
    }
    :fitted_again(on_first) => if @places[part] < 2 {
      @changes.push(swap_on(if on_first { "0" } else { "1" }, @now, fitted: "{part}"))
      @is_muddled[part] = true
    }
    :dated_next_year => {
      @changes.push(swap_on("0", @now + 365 * 24, removed: "{part}"))
      @is_postdated[part] = true
    }
  }

  @pass_hour([true, true], reads_hourly)
}

fn World.play(edit self, steps: [Step], reads_hourly: Bool) {
  for step in steps {
    @apply(step.event, reads_hourly)
    if step.chance == 0 { @send_bad_swap(step.part, step.bad_swap, reads_hourly) }
  }
}

// An overhaul clears a bad swap, unless the part is ashore and its records leave it in an engine.
fn World.has_bad_records(self, part: Int) -> Bool {
  var left_in: EngineId? = none
  for change in @changes {
    if change.removed == "{part}" and left_in == change.engine { left_in = none }
    if change.fitted == "{part}" { left_in = change.engine }
  }

  @is_muddled[part] or @is_postdated[part] or (@places[part] == 2 and left_in is not none)
}

// `extra` is sent along with the first engine's true readings.
fn World.records(self, extra: List<Reading> = []) -> Records {
  Records {
    ships: [
      ship("0", helpers.plan(), extra + @readings[0]),
      ship("1", helpers.plan(), @readings[1]),
    ],
    parts: List.filled_by(3, part => pump("{part}", 100, @overhauled[part])),
    swaps: @changes.reversed(),
  }
}

fn World.forecast(self, extra: List<Reading> = []) -> Forecast {
  make(@records(extra), @now * hour, 0)
}

fn Forecast.age_of_part(self, part: Int) -> Seconds {
  outlooks = @jobs.map(job => job.outlook) + @stored
  outlooks.first_where(outlook => outlook.part.serial == "{part}")?.age
    else panic("the part is missing")
}

fn World.check_part(self, forecast: Forecast, part: Int, reads_hourly: Bool) {
  job = forecast.jobs.first_where(each_job => each_job.outlook.part.serial == "{part}")
  expect (job?.engine.ship else "2") == "{@places[part]}"

  age = forecast.age_of_part(part)
  expect @ages[part] * hour <= age <= @hours_fitted[part] * hour
  if reads_hourly { expect age == @ages[part] * hour }
}

test "an age is between the true one and the time fitted, and exact with hourly readings" (
  events: List<Event>,
  reads_hourly: Bool,
) {
  var world = World {}
  for event in events { world.apply(event, reads_hourly) }

  forecast = world.forecast()
  expect forecast.problems.is_empty() and forecast.doubts.is_empty()
  expect forecast.jobs.size + forecast.stored.size == 3

  for part in 0..3 { world.check_part(forecast, part, reads_hourly) }
}

type Steps = List<Step> where it.size <= 40

test "a bad swap flags its own part until an overhaul clears it, and changes no other" (
  steps: Steps,
  reads_hourly: Bool,
) {
  var world = World {}
  world.play(steps, reads_hourly)

  forecast = world.forecast()
  expect forecast.jobs.size + forecast.stored.size + forecast.problems.size == 3
  for part in 0..3 {
    is_flagged = forecast.problems.any(((serial, _)) => serial == "{part}")
    expect is_flagged == world.has_bad_records(part)
    if is_flagged {
      expect forecast.has_flags()
    } else {
      world.check_part(forecast, part, reads_hourly)
    }
  }
}

// Each two readings in a row that one of the first engine's counters gave at different times.
fn World.neighbors(self) -> List<(Reading, Reading)> {
  var pairs = List<(Reading, Reading)>()
  for i in 1..@readings[0].size {
    (before, after) = (@readings[0][i], @readings[0][i - 1])
    if before.counter == after.counter and before.at < after.at { pairs.push((before, after)) }
  }

  pairs
}

type Events = List<Event> where it.size <= 40
type Miss = Int where 1 <= it <= 1000

test "one wrong reading between two good ones costs no later reading, and no part its age" (
  events: Events,
  reads_hourly: Bool,
  is_too_high: Bool,
  minutes_off: Miss,
  thirds_along: Pick,
) {
  var world = World {}
  world.apply(:move_part(0, 0), reads_hourly)
  for event in events { world.apply(event, reads_hourly) }
  unsent = world.forecast()

  for (before, after) in world.neighbors() {
    // A low reading may share its time with the one before, and a high one with the one after.
    into = (after.at - before.at) / 3 * (thirds_along + if is_too_high { 1 } else { 0 })
    miss = minutes_off * 60
    shown = if is_too_high { before.shown + into + hour + miss } else { before.shown - miss }
    if shown < 0 { continue }

    wrong = Reading { at: before.at + into, counter: before.counter, shown }
    forecast = world.forecast(extra: [wrong])
    expect forecast.jobs.map(job => job.last_read) == unsent.jobs.map(job => job.last_read)
    for part in 0..3 { expect forecast.age_of_part(part) >= world.ages[part] * hour }

    // If the high one would be right but for `before`, it's as if neither had been sent.
    if is_too_high
        and world.readings[0].first_where(reading => reading.at < before.at) is some(earlier)
        and earlier.counter == wrong.counter
        and wrong.shown - earlier.shown <= wrong.at - earlier.at + hour {
      var without = copy world
      without.readings[0].retain(reading => reading != before)
      expect forecast.listed() == [:ahead_of_clock(wrong), :disputed(before)]
      expect Forecast { ..forecast, doubts: [] } == without.forecast()
      continue
    }

    expect forecast.listed()
      == [if is_too_high { Doubt.ahead_of_clock(wrong) } else { Doubt.went_back(wrong) }]
    could_be_new_counter = 0 <= after.shown - wrong.shown <= after.at - wrong.at
    if not could_be_new_counter { expect Forecast { ..forecast, doubts: [] } == unsent }
  }
}

// A wrong value that gains on no clock and doesn't go back can't be told from a true one. So this
// only asks that it moves no hours past the good readings on either side, but for rounding.
test "whatever one reading shows, a part that's there from the good one before to the next is safe" (
  events: Events,
  hours_apart: WorkHours,
  runs: [Bool; 6],
  reads_hourly: Bool,
  later: Events,
) {
  var world = World {}
  world.apply(:move_part(0, 0), reads_hourly)
  for event in events { world.apply(event, reads_hourly) }

  world.read_counter(0)
  before = world.readings[0][0]
  for i in 0..2 * hours_apart { world.pass_hour([runs[i], true], false) }
  world.read_counter(0)
  for event in later { world.apply(event, reads_hourly) }

  for shown in max(before.shown - hour, 0)..=before.shown + 8 * hour by hour / 2 {
    wrong = Reading { ..before, at: before.at + hours_apart * hour, shown }
    forecast = world.forecast(extra: [wrong])
    for part in 0..3 {
      expect forecast.age_of_part(part) >= (world.ages[part] - 1) * hour
    }
  }
}

test "a counter that ends far too high names just the parts that were there, and changes no hours" (
  steps: Steps,
  reads_hourly: Bool,
  is_spoiled: [Bool; 3],
) {
  var world = World {}
  for part in 0..2 { world.apply(:move_part(part, 0), reads_hourly) }
  world.play(steps, reads_hourly)

  var spoiled = copy world, expected = List<Text>()
  for counter, readings in world.readings[0].group_by(reading => reading.counter) {
    (first, last) = (readings[readings.size - 1], readings[0])
    if first.at == last.at or not is_spoiled[(counter.to_int() else 0) % 3] { continue }

    spoiled.readings[0].retain(reading => reading != last)
    spoiled.readings[0].push(Reading { ..last, shown: 9000 * hour })

    var serials = List<Text>()
    for part in 0..3 {
      since = max(first.at / hour, world.overhauled[part])
      for at in since..last.at / hour {
        if world.past_places[at][part] == 0 and not world.has_bad_records(part) {
          serials.push_unique("{part}")
        }
      }
    }

    if not serials.is_empty() {
      expected.push("0/main {counter} 9000.0 at {time_text(last.at)} {serials.join(", ")}")
    }
  }

  forecast = spoiled.forecast()
  expect rows(forecast, in_doubt) == expected.sorted()
  expect expected.is_empty() or forecast.has_flags()
  expect rows(world.forecast(), in_doubt).is_empty()

  spoiled.readings[0].retain(reading => reading.shown != 9000 * hour)
  unsent = spoiled.forecast()
  expect forecast.jobs == unsent.jobs and forecast.stored == unsent.stored
}

// ## The same fleet, played on into its voyage plans

// In each hour, an engine runs for `at_sea` or `in_port` half hours.
data Voyage { at_sea: Pick, in_port: Pick, stops: Stops }
type Stops = List<Stop> where it.size <= 5

// `arrives` is in hours from now. The other ports only service injectors.
data Stop { arrives: Offset, hours: Length, services_pumps: Bool }

// A part's limits. One that has never been overhauled reaches its month at the hour `month_ends`.
data Limits { hours: Length?, month_ends: Offset?, work_hours: WorkHours }

data Plan { voyages: [Voyage; 2], limits: [Limits; 3], margin: Length }

type Offset = Int where -3 <= it <= 30
type Length = Int where 0 <= it <= 12
type WorkHours = Int where 1 <= it <= 3

// Every overhaul is in the first 28 days of December 1969 or January 1970, which are equally long.
const month = 31 * 24

fn World.following(plan: Plan, steps: [Step], reads_hourly: Bool) -> World {
  var world = World {}
  for part, limits in plan.limits {
    if limits.month_ends is some(at) { world.overhauled[part] = max(at, 0) - month }
    world.apply(:move_part(part, part % 2), reads_hourly)
  }

  world.play(steps, reads_hourly)
  world
}

fn World.call_at(self, stop: Stop) -> Call {
  start = (@now + stop.arrives) * hour
  Call {
    port: "port {stop.hours}",
    stay: Period { start, end: start + stop.hours * hour },
    services: [if stop.services_pumps { "pump" } else { "injector" }],
  }
}

fn World.planned_records(self, plan: Plan) -> Records {
  var records = @records()
  for i, voyage in plan.voyages {
    records.ships[i].calls = voyage.stops.map(stop => @call_at(stop))
    records.ships[i].engines[0].duty = Duty {
      at_sea: voyage.at_sea * 12 * hour,
      in_port: voyage.in_port * 12 * hour,
    }
  }

  for i, limits in plan.limits {
    records.parts[i].work.length = limits.work_hours * hour
    records.parts[i].hour_limit = limits.hours.map(hours => (hours + 1) * hour)
    records.parts[i].month_limit = if limits.month_ends is none { none } else { 1 }
  }

  records
}

// The half hours of running in the hour that starts `wait` hours from now.
fn Voyage.rate(self, wait: Int) -> Int {
  if @stops.any(stop => stop.arrives <= wait < stop.arrives + stop.hours) { return @in_port }
  if @stops.any(stop => wait < stop.arrives + stop.hours) { return @at_sea }
  max(@at_sea, @in_port)
}

// Goes on half an hour at a time until a part of this age reaches a limit.
fn first_limit(part: Part, age: Int, voyage: Voyage, now: Int) -> Due? {
  month_ends = part.month_limit.map(_ => part.overhauled + month * hour)
  var worn = age
  for step in 0..=2 * month {
    at = now + step * hour / 2
    if month_ends is some(date) and date <= at { return Due { at: date, limit: :calendar } }
    if part.hour_limit is some(limit) and worn >= limit { return Due { at, limit: :hours } }
    worn += voyage.rate(step / 2) * hour / 4
  }

  none
}

// Whether the work could start at some hour before `due`, and be over when the ship leaves.
fn has_time_for(call: Call, part: Part, due: Int, now: Int) -> Bool {
  for start in now..min(due, call.stay.end) by hour {
    if call.stay.start <= start and start + part.work.length <= call.stay.end {
      return call.services.has(part.work.kind)
    }
  }

  false
}

fn check_placement(job: Job, calls: [Call], now: Int, margin: Int) {
  due = job.outlook.due?.at else Int.max_value()
  plan_ends = calls.map(call => Int(call.stay.end)).max() else now
  is_put_off = due > max(plan_ends, now) + margin
  in_time = calls.filter(call => has_time_for(call, job.outlook.part, due, now))
  match job.placement {
    :at_port(chosen, none) => {
      expect not is_put_off and in_time.has(chosen)
      expect in_time.all(call => call.stay.start <= chosen.stay.start)
    }
    :at_port(_, some(_)) | :no_room(_, _) => panic("no call has a limit")
    :no_port(_) => expect not is_put_off and in_time.is_empty()
    :after_plan => expect is_put_off
  }
}

test "a job is due when playing on reaches a limit, and goes to the last port before that" (
  plan: Plan,
  steps: Steps,
  reads_hourly: Bool,
) {
  world = World.following(plan, steps, reads_hourly)
  records = world.planned_records(plan)
  now = world.now * hour
  forecast = make(records, now, plan.margin * hour)

  for part in 0..3 {
    if world.has_bad_records(part) { continue }
    world.check_part(forecast, part, reads_hourly)
    listed = records.parts[part]
    age = forecast.age_of_part(part)
    job = forecast.jobs.first_where(each_job => each_job.outlook.part == listed) else {
      due = first_limit(listed, age, Voyage { at_sea: 0, in_port: 0, stops: [] }, now)
      expect forecast.stored.has(Outlook { part: listed, age, due })
      continue
    }

    voyage = plan.voyages[world.places[part]]
    expect job.outlook.due == first_limit(listed, age, voyage, now)
    check_placement(job, records.ships[world.places[part]].calls, now, plan.margin * hour)

    // Going by its true age, the part is within both limits when the work starts.
    if job.placement is :at_port(call, _) {
      true_due = first_limit(listed, world.ages[part] * hour, voyage, now)
      expect max(call.stay.start, now) < (true_due?.at else Int.max_value())
    }
  }
}

test "each part is printed once, with its true hours, its due time and its port" (
  plan: Plan,
  steps: Steps,
) {
  world = World.following(plan, steps, true)
  forecast = make(world.planned_records(plan), world.now * hour, plan.margin * hour)
  printed = tables(forecast).flat_map(((title, lines)) => lines[1..].map(cells => (title, cells)))

  for part in 0..3 {
    [(heading, cells)] =
      printed.filter(line => line.1[0] == "{part}") else panic("the part isn't there just once")
    row = cells.join(" ")
    is_flagged = world.has_bad_records(part)
    expect is_flagged == (heading == problems)
    if is_flagged { continue }

    expect row.starts_with("{part} pump {world.ages[part]}.0 ")
    expect (heading == "In storage") == (world.places[part] == 2)
    job = forecast.jobs.first_where(each_job => each_job.outlook.part.serial == "{part}")
      else continue
    if job.outlook.due is some(due) {
      when = if due.at <= forecast.now { "OVERDUE" } else { time_text(due.at) }
      expect row.contains(" {when} ({due.limit.name}) {world.places[part]}/main ")
    }

    expect heading.starts_with(match job.placement {
      :at_port(call, _) => "{world.places[part]} at {call.port}, {time_text(call.stay.start)} to "
      :no_room(_, _) => "FLAGGED: no room"
      :no_port(_) => "FLAGGED: no suitable port"
      :after_plan => "Due after"
    })
  }

  expect forecast.has_flags() == report.text(forecast).contains("FLAGGED")
}

test "the report is the same however the servers order their lists and repeat their records" (
  plan: Plan,
  steps: Steps,
  strays: List<(Pick, Pick, Length, Length)>,
  listed: Pick,
  seed: u64,
) {
  world = World.following(plan, steps, false)
  var records = world.planned_records(plan)
  records.parts.truncate(listed + 1)
  for (engine, counter, at, shown) in strays {
    records.ships[engine % 2].engines[0].readings.push(read(at, "{counter}", shown))
    records.swaps.push(swap_on("Sold {counter}", at, removed: "spare {shown}"))
    records.swaps.push(swap_on("Sold {counter}", 0, fitted: "spare {shown}"))
    records.parts.push_unique(pump("spare {shown}", 100))
  }

  printed = report.text(make(records, world.now * hour, plan.margin * hour))

  var rng = random.new(seed)
  records.swaps.append(records.swaps.filter(_ => rng.below(3) == 0))
  rng.shuffle(edit records.swaps)
  rng.shuffle(edit records.parts)
  rng.shuffle(edit records.ships)
  for edit each_ship in records.ships {
    rng.shuffle(edit each_ship.calls)
    edit readings = each_ship.engines[0].readings
    readings.append(readings.filter(_ => rng.below(3) == 0))
    rng.shuffle(edit readings)
  }

  expect report.text(make(records, world.now * hour, plan.margin * hour)) == printed
}
