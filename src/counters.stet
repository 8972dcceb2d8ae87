// Rebuilds an engine's running history from the readings of its hour counters.
//
// A duplicate is a record that's sent twice. A repeat is a replaced counter's old value, reported
// with a new time.
part counter_rules, proofs/counters

import ./units { Seconds, Time, earliest, hour }

// What a counter showed at the time `at`, however much later that was reported.
pub data Reading { at: Time, counter: Text, shown: Seconds }

// The engine ran for at most `most_run` between two times. Nothing says when within them.
pub data Span { start: Time, end: Time, most_run: Seconds } where most_run <= end - start

// A reading that can't be taken as it stands. It's listed under "Records to check", which raises no
// flag.
pub type ReadingToCheck =
  | went_back(Reading)
  | ahead_of_clock(Reading)
  | disputed(Reading)  // A later reading gains on the clock from it, but not from the one before.
  | after_replacement(Reading)  // It's a repeat from a counter that has stopped.
  | in_future(Reading)

// What's flagged as "hours in doubt". `reading` is set aside for gaining on the clock, and took no
// other along. It's the counter's last, or its last before it was taken to be replaced. Either it's
// wrong, or several before it are.
pub data CounterInDoubt { first_read: Time, reading: Reading }

pub data History {
  spans: List<Span>,
  last_read: Time?,
  to_check: List<ReadingToCheck>,
  in_doubt: List<CounterInDoubt>,
}

// Applies the rules for readings, one after another. The readings may come in any order.
pub fn rebuild(readings: [Reading], now: Time) -> History {
  claim covers(result.spans, earliest, now)
  claim every span in result.spans { is_nonstop_or_a_gain(span, readings) }
  claim result.spans == measured(readings, now)
  claim result.last_read == relied_on(readings, now).last()?.at
  claim every counter: CounterInDoubt {
    result.in_doubt.has(counter) == is_in_doubt(counter, readings, now)
  }

  proof stages_follow_the_rules(readings, now)

  // 1. Readings from the future are set aside, and the rest are put in order.
  future = in_order(readings.filter(reading => reading.at > now))
  past = in_order(readings.filter(reading => reading.at <= now))

  // 2. A replaced counter's repeats are set aside, so that no later rule sees them.
  after_replacement = read_after_replacement(past)
  candidates = set_aside_repeats(past, after_replacement)

  // 3. So are readings that are too low or too high, which can leave a counter in doubt.
  sifted = sift(candidates.kept)

  // 4. So are the repeats that those were hiding.
  trusted = set_aside_hidden_repeats(sifted.kept, after_replacement)

  // 5. What's left measures the running, allowing for corrections.
  History {
    spans: measure_all(trusted.kept, candidates.kept, now),
    last_read: trusted.kept.last()?.at,
    to_check: sifted.to_check
      + repeats_to_check(candidates.repeats + trusted.repeats)
      + future.map(reading => ReadingToCheck.in_future(reading)),
    in_doubt: counters_in_doubt(sifted.in_doubt, candidates.kept),
  }
}

// ## 1. Putting the readings in order

// When each counter was first and last read.
fn times_in_use(readings: [Reading]) -> Map<Text, (Time, Time)> {
  claim every counter: Text { result.get(counter) == service(readings, counter) }

  var in_use = Map<Text, (Time, Time)>()
  for i, reading in readings {
    invariant every counter: Text { in_use.get(counter) == service(readings[..i], counter) }

    edit seen = in_use.get_or_insert(reading.counter, (reading.at, reading.at))
    seen = (min(seen.0, reading.at), max(seen.1, reading.at))
  }

  in_use
}

// Sorts by time. Where two counters were read at once, the one being replaced comes first. Where
// one counter was reported with two values, the higher comes first, so that it ends the span before
// and the lower starts the span after, which gives both spans the most hours.
fn in_order(take readings: List<Reading>) -> List<Reading> {
  claim result == ordered(old readings) and result == ordered(result)

  in_use = times_in_use(readings)
  readings.sort_by(reading => {
    seen = in_use.get(reading.counter) else panic("every counter was noted above")
    (reading.at, seen.0, seen.1, reading.counter[..], -reading.shown)
  })

  prove every reading in readings {
    in_use.get(reading.counter) == service(old readings, reading.counter)
  }

  proof dedup_gives_ordering(readings, old readings)
  readings.dedup()
  proof has_one_ordering(readings, old readings)
  proof same_readings_same_order(readings, old readings)
  readings
}

// ## 2. A replaced counter's repeats

// Those that were taken after a newer counter's first reading.
fn read_after_replacement(readings: [Reading]) -> Set<Reading> {
  claim every reading in readings {
    result.has(reading) == is_after_replacement(reading, readings)
  }

  oldest_first = times_in_use(readings)
    .entry_list()
    .sorted_by(entry => (entry.value.0, entry.value.1, entry.key[..]))

  var replaced = Map<Text, Time>()
  for i in 1..oldest_first.size {
    invariant every j in 0..oldest_first.size {
      replaced.get(oldest_first[j].key)
        == if j + 1 < i { oldest_first[j + 1].value.0 } else { none }
    }

    replaced[oldest_first[i - 1].key] = oldest_first[i].value.0
  }

  prove every entry in oldest_first { service(readings, entry.key) == entry.value }
  prove every reading in readings {
    (replaced.get(reading.counter) is some(at) and at < reading.at)
      == is_after_replacement(reading, readings)
  }

  Set.of(readings.filter(reading => replaced.get(reading.counter) is some(at) and at < reading.at))
}

// Those of the readings `after_replacement` that repeat a value from their counter's previous time.
fn find_repeats(sorted: [Reading], after_replacement: Set<Reading>) -> Set<Reading> {
  proved require are_in_order(sorted)

  claim every reading in sorted {
    result.has(reading) == (after_replacement.has(reading) and is_repeat(reading, sorted))
  }

  sent = Set.of(sorted)
  var repeats = Set<Reading>(), last_read = Map<Text, Time>()
  for i, reading in sorted {
    invariant every counter: Text { last_read.get(counter) == service(sorted[..i], counter)?.1 }
    invariant every done: Reading {
      repeats.has(done)
        == (sorted[..i].has(done) and after_replacement.has(done) and is_repeat(done, sorted))
    }

    proof repeat_goes_by_last_read(sorted, i)
    if after_replacement.has(reading)
        and last_read.get(reading.counter) is some(at)
        and at < reading.at
        and sent.has(Reading { ..reading, at }) {
      repeats.add(reading)
    }

    last_read[reading.counter] = reading.at
  }

  repeats
}

type WithoutRepeats { kept: List<Reading>, repeats: List<Reading> }

// A counter that stands still after it was replaced says nothing about the engine.
fn set_aside_repeats(
  take sorted: List<Reading>,
  after_replacement: Set<Reading>,
) -> WithoutRepeats {
  proved require sorted == ordered(sorted)
  proved require every reading in sorted {
    after_replacement.has(reading) == is_after_replacement(reading, sorted)
  }

  claim result.kept == ordered(without_repeats(old sorted, old sorted))

  if after_replacement.is_empty() { return WithoutRepeats { kept: sorted, repeats: [] } }

  repeats = find_repeats(sorted, after_replacement)
  sorted.retain(reading => not repeats.has(reading))
  proof same_readings_same_order(sorted, without_repeats(old sorted, old sorted))

  // The rest are sorted again, since the repeats may have settled a tie between two counters.
  WithoutRepeats { kept: in_order(sorted), repeats: repeats.keys() }
}

// ## 3. Readings that are too low or too high

// Counters that show whole hours can gain this much on the clock with nothing wrong.
const rounding = hour

// The counter is back at or above `previous` by the next reading, and couldn't have got there from
// `reading` in the time between. So `reading` didn't come from a new counter.
fn is_mistyped_low(previous: Reading, reading: Reading, next: Reading) -> Bool {
  previous.counter == reading.counter
    and next.counter == reading.counter
    and reading.shown < previous.shown <= next.shown
    and next.shown - reading.shown > next.at - reading.at
}

// How much more the counter gained than the time that passed.
fn excess(previous: Reading, reading: Reading) -> Int {
  reading.shown - previous.shown - (reading.at - previous.at)
}

// `reading` gains on the clock from the last that was kept, but could follow the one before that.
// So either it's too high or the last is too low, and nothing says which.
fn disputes_last(kept: [Reading], reading: Reading) -> Bool {
  [.., earlier, last] = kept else return false
  earlier.counter == reading.counter
    and last.counter == reading.counter
    and earlier.shown <= last.shown
    and excess(earlier, reading) <= rounding < excess(last, reading)
}

// A reading that's over by rounding is only kept so that a counter that goes back from it is seen.
// The next is otherwise judged without it, since cutting its gain down to the clock would lose that
// much for good.
fn without_rounded(kept: [Reading], counter: Str) -> [Reading] {
  [.., earlier, last] = kept else return kept
  is_rounded = earlier.counter == counter and last.counter == counter and excess(earlier, last) > 0
  if is_rounded { kept[..kept.size - 1] } else { kept }
}

// What becomes of a reading, going by those that are kept before it. `firm` is how many of those
// are left without one that's over by rounding.
type Verdict =
  | fits(firm: Size)           // It's used.
  | new_counter                // It's used, as if the counter was replaced without a report.
  | too_low                    // It's set aside.
  | too_high                   // It's set aside.
  | disputes_last(firm: Size)  // It's set aside, and takes the last of the firm ones along.

fn judge(kept: [Reading], reading: Reading, next: Reading?) -> Verdict {
  claim is_right_verdict(result, kept, reading, next)

  previous = kept.last() else return :fits(0)
  if previous.counter != reading.counter { return :fits(kept.size) }
  if reading.shown < previous.shown {
    is_mistyped = next is some(after) and is_mistyped_low(previous, reading, after)
    return if is_mistyped { :too_low } else { :new_counter }
  }

  firm = without_rounded(kept, reading.counter)
  if excess(firm[firm.size - 1], reading) <= rounding { return :fits(firm.size) }
  if disputes_last(firm, reading) { :disputes_last(firm.size) } else { :too_high }
}

fn carry_out(verdict: Verdict, reading: Reading, edit kept: List<Reading>) {
  match verdict {
    :fits(firm) => {
      kept.truncate(firm)
      kept.push(reading)
    }
    :new_counter => kept.push(reading)
    :too_low | :too_high => {}
    :disputes_last(firm) => kept.truncate(firm - 1)
  }
}

// Of several high readings in a row only the first is listed, even with a low one among them.
type Listing { to_check: List<ReadingToCheck> = [], is_after_high: Bool = false }

// `kept` is as it was when the reading was judged.
fn Listing.note(edit self, verdict: Verdict, reading: Reading, kept: [Reading]) {
  match verdict {
    :fits(_) => @is_after_high = false
    :new_counter => {
      @to_check.push(:went_back(reading))
      @is_after_high = false
    }
    :too_low => @to_check.push(:went_back(reading))
    :too_high => @note_high(reading)
    :disputes_last(firm) => {
      @note_high(reading)
      @to_check.push(:disputed(kept[firm - 1]))
    }
  }
}

fn Listing.note_high(edit self, reading: Reading) {
  if not @is_after_high { @to_check.push(:ahead_of_clock(reading)) }
  @is_after_high = true
}

// The readings in doubt, by counter. The counter's next reading ends an `open` doubt, unless it's
// later and is taken for a new counter. The doubt is then `lasting`, and no reading ends it.
type Doubts { open: Map<Text, Reading> = Map(), lasting: Map<Text, Reading> = Map() }

fn Doubts.note(edit self, verdict: Verdict, reading: Reading) {
  ended = @open.swap_remove(reading.counter)
  if verdict is :too_high { @open[reading.counter] = reading }
  if verdict is :new_counter and ended is some(high) and high.at < reading.at {
    @lasting[reading.counter] = high
  }
}

// An open doubt is later than a lasting one.
fn Doubts.last_of_each(self) -> Map<Text, Reading> {
  claim every counter: Text {
    result.get(counter) == (@open.get(counter) else @lasting.get(counter))
  }

  var last = @lasting
  for counter, high in @open { last[counter] = high }

  last
}

// `kept` has the readings that aren't set aside, and `in_doubt` each counter's last that's in
// doubt.
type Sifted { kept: List<Reading>, to_check: List<ReadingToCheck>, in_doubt: Map<Text, Reading> }

// Sets aside the readings that are too low or too high.
fn sift(sorted: [Reading]) -> Sifted {
  claim result.kept == used(sorted, none)
  claim every counter: Text {
    result.in_doubt.get(counter) == last_in_doubt(sorted, counter)
  }

  var kept = List<Reading>(), listing = Listing {}, doubts = Doubts {}
  for i, reading in sorted {
    invariant kept == used(sorted[..i], sorted.get(i))
    invariant every counter: Text {
      doubts.open.get(counter) == doubtful_end(sorted[..i], counter)
    }

    invariant every counter: Text {
      doubts.lasting.get(counter) == lasting_doubt(sorted[..i], sorted.get(i), counter)
    }

    verdict = judge(kept, reading, sorted.get(i + 1))
    listing.note(verdict, reading, kept)
    doubts.note(verdict, reading)
    carry_out(verdict, reading, edit kept)
  }

  Sifted { kept, to_check: listing.to_check, in_doubt: doubts.last_of_each() }
}

fn counters_in_doubt(in_doubt: Map<Text, Reading>, sorted: [Reading]) -> List<CounterInDoubt> {
  proved require every name, reading in in_doubt { reading.counter == name }

  claim every counter: CounterInDoubt {
    result.has(counter)
      == (in_doubt.get(counter.reading.counter) == counter.reading
        and service(sorted, counter.reading.counter)?.0 == counter.first_read)
  }

  in_use = times_in_use(sorted)
  in_doubt.map((counter, reading) => {
    (first_read, _) = in_use.get(counter) else panic("its reading in doubt is among them")
    CounterInDoubt { first_read, reading }
  })
}

// ## 4. Hidden repeats

// A mistyped reading can hide that the one after it is a repeat. That shows once the slip is gone,
// as a reading that has the value of the last one kept.
fn set_aside_hidden_repeats(
  take sifted: List<Reading>,
  after_replacement: Set<Reading>,
) -> WithoutRepeats {
  claim result.kept == without_hidden_repeats(old sifted, reading => after_replacement.has(reading))

  var kept = List<Reading>(), repeats = List<Reading>()
  for reading in take sifted {
    if after_replacement.has(reading) and stands_still(kept.last(), reading) {
      repeats.push(reading)
    } else {
      kept.push(reading)
    }
  }

  WithoutRepeats { kept, repeats }
}

fn stands_still(last: Reading?, reading: Reading) -> Bool {
  last is some(previous) and previous.counter == reading.counter and previous.shown == reading.shown
}

// Only each counter's first is listed.
fn repeats_to_check(take repeats: List<Reading>) -> List<ReadingToCheck> {
  in_order(repeats)
    .group_by(reading => reading.counter)
    .map((_, of_counter) => ReadingToCheck.after_replacement(of_counter[0]))
}

// ## 5. Measuring the running

// Where no counter says otherwise, the engine may have run the whole time.
fn unmeasured(start: Time, end: Time) -> Span {
  require start <= end

  Span { start, end, most_run: end - start }
}

// The readings that have this one's counter and time, the highest first.
fn versions_of(reading: Reading, sorted: [Reading]) -> List<Reading> {
  proved require are_in_order(sorted)

  claim every other: Reading {
    result.has(other) == (sorted.has(other) and is_version_of(reading, other))
  }

  claim every j in 0..result.size {
    every i in 0..j { result[i].shown > result[j].shown }
  }

  start = sorted.partition_point(other => other.at < reading.at)
  end = sorted.partition_point(other => other.at <= reading.at)
  sorted[start..end].filter(other => other.counter == reading.counter)
}

// Where a counter has several values at both times, nothing says which are the corrections. So any
// two of them may be right if the clock allows it, even those that were set aside.
fn largest_corrected_gain(previous: Reading, reading: Reading, sorted: [Reading]) -> Seconds {
  proved require are_in_order(sorted)

  claim is_largest_corrected_gain(result, previous, reading, sorted)

  starts = versions_of(previous, sorted)
  if starts.size < 2 { return 0 }
  ends = versions_of(reading, sorted)
  if ends.size < 2 { return 0 }

  var largest = 0
  prove are_both_corrected(previous, reading, sorted)
  for i, start in starts {
    invariant every done in starts[..i] {
      every end in ends { possible_gain(done, end) <= largest }
    }

    invariant largest == 0 or any done in starts {
      any end in ends { possible_gain(done, end) == largest }
    }

    too_high = ends.partition_point(end => excess(start, end) > rounding)
    if ends.get(too_high) is some(end) { largest = max(largest, end.shown - start.shown) }
  }

  largest
}

// The span between two successive readings that are used. `sorted` has those set aside too.
fn measure(last: Reading?, reading: Reading, sorted: [Reading]) -> Span {
  proved require are_in_order(sorted)

  claim result == span_between(last, reading, sorted)

  var span = unmeasured(last?.at else earliest, reading.at)
  if last is some(previous) and previous.counter == reading.counter {
    gain = reading.shown - previous.shown
    if 0 <= gain < span.most_run {
      span.most_run =
        min(max(gain, largest_corrected_gain(previous, reading, sorted)), span.most_run)
    }
  }

  span
}

// From the earliest time to now. `sorted` has the readings that were too low or too high as well.
fn measure_all(kept: [Reading], sorted: [Reading], now: Time) -> List<Span> {
  proved require are_in_order(sorted)

  claim result == spans_up_to(kept, sorted) + [nonstop(kept.last()?.at else earliest, now)]

  var spans = List<Span>()
  for i, reading in kept {
    invariant spans == spans_up_to(kept[..i], sorted)

    spans.push(measure(kept.get(i - 1), reading, sorted))
  }

  spans.push(unmeasured(kept.last()?.at else earliest, now))
  spans
}
