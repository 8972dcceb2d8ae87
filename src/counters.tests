// Times and counter values are in hours here.
import ./helpers { read }

// The start, end and running hours of each span from the first reading to hour 100.
fn spans_of(readings: [Reading]) -> List<(Int, Int, Int)> {
  rebuild(readings, 100 * hour).spans
    .filter(span => earliest < span.start < span.end)
    .map(span => (span.start / hour, span.end / hour, span.most_run / hour))
}

fn to_check_of(readings: [Reading]) -> List<ReadingToCheck> {
  rebuild(readings, 100 * hour).to_check
}

test "an engine that was never read may always have run" {
  history = rebuild([], 0)
  expect history.spans == [Span { start: earliest, end: 0, most_run: -earliest }]
  expect history.last_read is none
}

test "delayed and duplicate reports fall into place" {
  readings = [read(50, "A", 530), read(0, "A", 500), read(20, "A", 505), read(50, "A", 530)]
  expect spans_of(readings) == [(0, 20, 5), (20, 50, 25), (50, 100, 50)]
  expect to_check_of(readings).is_empty()
  expect rebuild(readings, 100 * hour).last_read == 50 * hour
}

test "a replacement with both counters read leaves no gap, whatever they're called" {
  (before, after) = each(("A", "B"), ("B", "A"))
  change = [read(40, after, 7), read(40, before, 910)]
  expect spans_of(change + [read(0, before, 900)]) == [(0, 40, 10), (40, 100, 60)]
  expect spans_of(change + [read(100, after, 12)]) == [(40, 100, 5)]
}

test "the gap between two counters counts in full" {
  readings = [read(0, "A", 900), read(30, "A", 910), read(50, "B", 915), read(100, "B", 920)]
  expect spans_of(readings) == [(0, 30, 10), (30, 50, 20), (50, 100, 5)]
  expect to_check_of(readings).is_empty()
}

test "a counter that's put back doesn't measure the time that it was away" {
  readings = [read(0, "A", 900), read(30, "B", 0), read(100, "A", 901)]
  expect spans_of(readings) == [(0, 30, 30), (30, 100, 70)]
}

test "a counter that goes back is taken for a new one" {
  readings = [read(0, "A", 900), read(30, "A", 2), read(100, "A", 12)]
  expect spans_of(readings) == [(0, 30, 30), (30, 100, 10)]
  expect to_check_of(readings) == [:went_back(read(30, "A", 2))]
}

test "readings that outrun the clock are set aside, and their hours aren't lost" {
  readings = [read(0, "A", 0), read(10, "A", 30), read(20, "A", 35), read(100, "A", 40)]
  expect spans_of(readings) == [(0, 100, 40)]
  expect to_check_of(readings) == [:ahead_of_clock(read(10, "A", 30))]
}

test "a high reading that fits the last but one is set aside along with the last" {
  readings = [read(0, "A", 900), read(40, "A", 910), read(100, "A", 970)]
  expect spans_of(readings + [read(50, "A", 951)]) == [(0, 100, 70)]
  expect to_check_of(readings + [read(50, "A", 951)])
    == [:ahead_of_clock(read(50, "A", 951)), :disputed(readings[1])]

  // One is too high for both, and the other is within rounding of the last.
  expect spans_of(readings + [read(50, "A", each(952, 921))]) == [(0, 40, 10), (40, 100, 60)]
}

test "an hour of rounding isn't listed" {
  readings = [read(0, "A", 0), read(24, "A", 25), read(100, "A", 40)]
  expect spans_of(readings) == [(0, 100, 40)]
  expect to_check_of(readings).is_empty()
}

test "a low reading that's set aside after an hour of rounding is as if it was never sent" {
  readings = [read(0, "A", 0), read(24, "A", 25), read(100, "A", 90)]
  expect spans_of(readings + [read(50, "A", 5)]) == [(0, 100, 90)]
}

test "two values for one moment give the most hours on both sides" {
  readings = [read(0, "A", 0), read(50, "A", 10), read(50, "A", 20), read(100, "A", 30)]
  expect spans_of(readings) == [(0, 50, 20), (50, 100, 20)]
  expect to_check_of(readings) == [:went_back(read(50, "A", 10))]
}

test "several values at both times give the largest gain that's at most an hour over the clock" {
  readings = [read(0, "A", 950), read(0, "A", 900), read(100, "A", 9000), read(100, "A", 1002)]
  expect spans_of(readings) == [(0, 100, 52)]
  expect spans_of(readings[..3] + [read(100, "A", 1001)]) == [(0, 100, 100)]
  expect spans_of(readings[..3] + [read(100, "A", 999)]) == [(0, 100, 99)]
}

test "a value that's set aside doesn't count unless its counter has several at the other time" {
  readings = [read(0, "A", 950), read(0, "A", 900), read(10, "A", 9000), read(100, "A", 960)]
  expect spans_of(readings) == [(0, 100, 10)]
  expect spans_of(readings + [each(read(100, "A", 960), read(100, "B", 970))]) == [(0, 100, 10)]
  expect spans_of(readings + [read(100, "A", 9600)]) == [(0, 100, 60)]
}

test "a low reading is set aside only if the counter gets back to where it was" {
  readings = [read(0, "A", 900), read(30, "A", 90)]
  expect spans_of(readings + [read(100, "A", 900)]) == [(0, 100, 0)]
  expect spans_of(readings + [read(100, "A", 899)]) == [(0, 30, 30), (30, 100, 70)]
}

test "each of several low readings is set aside, if there are good ones between them" {
  readings = [read(0, "A", 900), read(20, "A", 90), read(40, "A", 910), read(60, "A", 91)]
  expect spans_of(readings + [read(100, "A", 920)]) == [(0, 40, 10), (40, 100, 10)]
}

test "a low reading that's set aside doesn't break a row of high ones" {
  readings = [read(0, "A", 900), read(20, "A", 9050), read(40, "A", 91), read(60, "A", 9150)]
  expect to_check_of(readings) == [:ahead_of_clock(readings[1]), :went_back(readings[2])]
}

test "a counter's first reading is used, however low it is" {
  readings = [read(0, "A", 500), read(20, "B", 90), read(100, "B", 910)]
  expect spans_of(readings) == [(0, 20, 20), (20, 100, 80)]
  expect to_check_of(readings) == [:ahead_of_clock(readings[2])]
}

test "the first of two low readings in a row is taken for a new counter" {
  readings = [read(0, "A", 900), read(20, "A", 90), read(100, "A", 920)]
  expect spans_of(readings + [read(40, "A", 91)]) == [(0, 20, 20), (20, 40, 1), (40, 100, 60)]
  expect spans_of(readings + [read(40, "A", 89)]) == [(0, 20, 20), (20, 100, 80)]
}

test "a reading from the future isn't used" {
  readings = [read(0, "A", 0), read(101, "A", 1)]
  expect spans_of(readings) == [(0, 100, 100)]
  expect to_check_of(readings) == [:in_future(read(101, "A", 1))]
}

test "a reading from the future doesn't decide which of two counters was replaced" {
  readings = [read(40, "A", 910), read(40, "B", 7), read(100, "B", 12)]
  expect spans_of(readings + [read(101, "A", 900)]) == spans_of(readings)
}

test "a counter that's read again at the very moment of its replacement was idle" {
  readings = [read(0, "A", 900), read(40, "A", 900), read(40, "B", 0), read(100, "B", 0)]
  expect spans_of(readings) == [(0, 40, 0), (40, 100, 0)]
  expect to_check_of(readings).is_empty()
}

test "a replaced counter's reading is used unless it repeats the previous value" {
  readings = [read(0, "A", 900), read(20, "A", 910), read(20, "B", 0), read(100, "B", 5)]
  expect spans_of(readings + [read(50, "A", 910)]) == [(0, 20, 10), (20, 100, 5)]
  expect spans_of(readings + [read(50, "A", each(900, 911))])
    == [(0, 20, 10), (20, 50, 30), (50, 100, 50)]
}

test "a reading after a high one is only a repeat if it would show the engine as idle" {
  readings = [read(0, "A", 900), read(20, "A", 9000), read(20, "B", 0), read(50, "A", 900)]
  expect to_check_of(readings) == [:ahead_of_clock(readings[1])]

  later: List<Reading> = [read(60, "A", 9000), read(100, "A", 900)]
  expect spans_of(readings + later) == [(0, 20, 20), (20, 50, 30), (50, 100, 50)]
  expect to_check_of(readings + later).last() == :after_replacement(later[1])
}

test "a replaced counter's repeats don't end its doubt" {
  readings = [read(0, "A", 900), read(20, "A", 950), read(20, "B", 0), read(50, "A", 950)]
  expect rebuild(readings, 100 * hour).in_doubt
    == [CounterInDoubt { first_read: 0, reading: readings[1] }]
  expect to_check_of(readings) == [:ahead_of_clock(readings[1]), :after_replacement(readings[3])]
}

test "of two counters that were first read together, the newer is the one that's read last" {
  readings = [read(0, "A", 900), read(0, "B", 0), read(20, "A", 900), read(90, "B", 5)]
  expect to_check_of(readings + [read(each(89, 90), "A", 900)]) == [:after_replacement(readings[2])]
  expect to_check_of(readings + [read(91, "A", 900)]).is_empty()
  expect to_check_of(readings + [read(101, "A", 900)])
    == [:after_replacement(readings[2]), :in_future(read(101, "A", 900))]
}

test "a repeat that's set aside doesn't settle the order of the rest" {
  readings = [read(0, "A", 900), read(0, "B", 0), read(30, "B", 5), read(30, "C", 0)]
  expect spans_of(readings + [read(50, "A", 900)]) == spans_of(readings)
}

type Small = Int where 0 <= it <= 6

test "the order of arrival makes no difference" (reports: List<(Small, Bool, Small)>) {
  readings = reports.map(((at, is_new, shown)) => read(at, if is_new { "B" } else { "A" }, shown))
  expect rebuild(readings, 5 * hour) == rebuild(readings.reversed(), 5 * hour)
}

// Each step is the hours that the engine runs, the hours that it rests, and whether its counter is
// first swapped for one that shows 0 and has the same name.
test "no true reading is set aside, even if a replacement isn't reported" (
  steps: List<(Small, Small, Bool)>,
) {
  var at = 0, shown = 3, readings: List<Reading> = [read(0, "A", 3)], ran = List<Int>()
  for (runs, rests, is_replaced) in steps {
    // A replacement only shows if the counter goes back.
    shown = if is_replaced and runs < shown { runs } else { shown + runs }
    at += runs + rests + 1
    readings.push(read(at, "A", shown))
    ran.push(runs * hour)
  }

  spans = rebuild(readings, at * hour).spans
  expect spans[1..].map(span => span.start) == readings.map(reading => reading.at)
  for i, running in ran { expect spans[i + 1].most_run >= running }
}

type Minutes = Int where 1 <= it <= 600

// Each step is the minutes that the engine runs until the next reading, and any that it rests.
test "a counter that shows whole hours loses less than one, however far it then goes back" (
  start: Minutes,
  steps: List<(Minutes, Minutes?)>,
  hours_back: Small,
) {
  var at = 0, ran = 0, readings: List<Reading> = [read(0, "A", 7 + start / 60)]
  for (runs, rests) in steps {
    at += (runs + (rests else 0)) * 60
    ran += runs * 60
    readings.push(Reading { at, counter: "A", shown: (7 + (start * 60 + ran) / hour) * hour })
  }

  expect rebuild(readings, at).to_check.is_empty()

  shown = readings[readings.size - 1].shown - (hours_back + 1) * hour
  replaced = Reading { at: at + hour, counter: "A", shown }
  history = rebuild(readings + [replaced], replaced.at)
  expect history.spans[1..].sum(span => span.most_run) > ran
  expect history.to_check == [:went_back(replaced)]
}
