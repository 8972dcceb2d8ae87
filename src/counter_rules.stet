// Which readings are used, and what they measure. This is for the claims, and is never run.
part of counters

// When a counter was first and last read.
pub spec fn service(readings: [Reading], counter: Text) -> (Time, Time)? {
  opaque

  claim (result is none) == every reading in readings { reading.counter != counter }
  claim if result is some((first, last)) {
    (every reading in readings { reading.counter != counter or first <= reading.at <= last })
      and (any reading in readings { reading.counter == counter and reading.at == first })
      and (any reading in readings { reading.counter == counter and reading.at == last })
  }

  reading = readings.last() else return none
  earlier = service(readings[..readings.size - 1], counter)
  if reading.counter != counter { return earlier }
  (first, last) = earlier else (reading.at, reading.at)
  (min(first, reading.at), max(last, reading.at))
}

pub spec fn comes_before(first: Reading, second: Reading, readings: [Reading]) -> Bool {
  a = service(readings, first.counter) else (0, 0)
  b = service(readings, second.counter) else (0, 0)
  (first.at, a.0, a.1, first.counter[..], -first.shown)
    < (second.at, b.0, b.1, second.counter[..], -second.shown)
}

// `sorted` has each of the readings once, in order.
pub spec fn is_ordering_of(sorted: [Reading], readings: [Reading]) -> Bool {
  (every reading in readings { sorted.has(reading) })
    and (every reading in sorted { readings.has(reading) })
    and every j in 0..sorted.size {
      every i in 0..j { comes_before(sorted[i], sorted[j], readings) }
    }
}

pub spec fn ordered(readings: [Reading]) -> [Reading] {
  opaque

  claim is_ordering_of(result, readings)

  arranged(readings, readings)
}

pub spec fn is_newer(counter: Text, other: Text, readings: [Reading]) -> Bool {
  a = service(readings, counter) else (0, 0)
  b = service(readings, other) else (0, 0)
  (a.0, a.1, counter[..]) > (b.0, b.1, other[..])
}

pub spec fn is_after_replacement(reading: Reading, readings: [Reading]) -> Bool {
  opaque

  any other in readings {
    other.at < reading.at and is_newer(other.counter, reading.counter, readings)
  }
}

// The two are from one counter, and are in order.
pub spec fn precedes(first: Reading, second: Reading) -> Bool {
  first.counter == second.counter and (first.at, -first.shown) < (second.at, -second.shown)
}

// Its counter had the same value when it was read before.
pub spec fn is_repeat(reading: Reading, among: [Reading]) -> Bool {
  opaque

  any previous in among {
    precedes(previous, reading)
      and previous.shown == reading.shown
      and every other in among { not precedes(other, reading) or other.at <= previous.at }
  }
}

pub spec fn without_repeats(among: [Reading], readings: [Reading]) -> [Reading] {
  opaque

  claim every reading: Reading {
    result.has(reading)
      == (among.has(reading)
        and not (is_after_replacement(reading, readings) and is_repeat(reading, among)))
  }

  among.filter(
    reading => not (is_after_replacement(reading, readings) and is_repeat(reading, among))
  )
}

pub spec fn shows_the_same(previous: Reading?, reading: Reading) -> Bool {
  previous is some(before) and before == Reading { ..reading, at: before.at }
}

pub spec fn without_hidden_repeats(
  kept: [Reading],
  follows_replacement: fn(Reading) -> Bool,
) -> [Reading] {
  claim every reading in result { kept.has(reading) }
  claim result == kept or any reading in kept { follows_replacement(reading) }
  claim every j in 1..result.size {
    not (follows_replacement(result[j]) and shows_the_same(result[j - 1], result[j]))
  }

  last = kept.last() else return []
  rest = without_hidden_repeats(kept[..kept.size - 1], follows_replacement)
  if follows_replacement(last) and shows_the_same(rest.last(), last) { rest } else { rest + [last] }
}

// The rule in README.md. `previous` is the last reading that was used.
pub spec fn is_too_low(previous: Reading?, reading: Reading, next: Reading?) -> Bool {
  went_back(previous, reading)
    and previous is some(before)
    and next is some(after)
    and after.counter == reading.counter
    and after.shown >= before.shown
    and after.shown - reading.shown > after.at - reading.at
}

pub spec fn went_back(previous: Reading?, reading: Reading) -> Bool {
  previous is some(before) and before.counter == reading.counter and reading.shown < before.shown
}

pub spec fn is_too_high(previous: Reading?, reading: Reading) -> Bool {
  previous is some(before)
    and before.counter == reading.counter
    and reading.shown - before.shown > reading.at - before.at
}

// The reading is more than an hour too high for the last one used, but not for the one before.
pub spec fn is_disputed_by(kept: [Reading], reading: Reading) -> Bool {
  [.., earlier, last] = kept else return false
  earlier.counter == last.counter
    and not went_back(earlier, last)
    and is_far_too_high(last, reading)
    and not is_far_too_high(earlier, reading)
}

pub spec fn is_far_too_high(previous: Reading?, reading: Reading) -> Bool {
  previous is some(before)
    and before.counter == reading.counter
    and reading.shown - before.shown > reading.at - before.at + hour
}

// A reading that's over by rounding gives way to the next from its counter.
pub spec fn firm_for(reading: Reading, kept: [Reading]) -> [Reading] {
  [.., earlier, last] = kept else return kept
  gives_way = last.counter == reading.counter and is_too_high(earlier, last)
  if gives_way { kept[..kept.size - 1] } else { kept }
}

// Those of the sorted readings that aren't set aside. `next` is the one that follows them all.
pub spec fn used(sorted: [Reading], next: Reading?) -> [Reading] {
  claim every reading in result { sorted.has(reading) }

  reading = sorted.last() else return []
  kept = used(sorted[..sorted.size - 1], reading)
  if is_too_low(kept.last(), reading, next) { return kept }
  if went_back(kept.last(), reading) { return kept + [reading] }

  firm = firm_for(reading, kept)
  if is_disputed_by(firm, reading) { return firm[..firm.size - 1] }
  if is_far_too_high(firm.last(), reading) { kept } else { firm + [reading] }
}

pub spec fn up_to(readings: [Reading], now: Time) -> [Reading] {
  readings.filter(reading => reading.at <= now)
}

// The readings that the rules for low and high ones see.
pub spec fn considered(readings: [Reading], now: Time) -> [Reading] {
  without_repeats(up_to(readings, now), up_to(readings, now))
}

pub spec fn relied_on(readings: [Reading], now: Time) -> [Reading] {
  kept = used(ordered(considered(readings, now)), none)
  without_hidden_repeats(kept, reading => is_after_replacement(reading, up_to(readings, now)))
}

// Whatever else is wrong, a replaced counter that stands still is never taken for an idle engine.
pub proof fn replaced_counter_is_never_idle(readings: [Reading], now: Time, j: Int) {
  spec kept = relied_on(readings, now)

  require 1 <= j < kept.size and is_after_replacement(kept[j], up_to(readings, now))

  claim kept[j - 1].counter != kept[j].counter or kept[j - 1].shown != kept[j].shown
}

pub spec fn nonstop(start: Time, end: Time) -> Span {
  Span { start, end: max(start, end), most_run: max(end - start, 0) }
}

pub spec fn is_version_of(reading: Reading, other: Reading) -> Bool {
  other.counter == reading.counter and other.at == reading.at
}

pub spec fn has_several_values(reading: Reading, readings: [Reading]) -> Bool {
  any a in readings {
    any b in readings {
      is_version_of(reading, a) and is_version_of(reading, b) and a != b
    }
  }
}

pub spec fn are_both_corrected(previous: Reading, reading: Reading, readings: [Reading]) -> Bool {
  has_several_values(previous, readings) and has_several_values(reading, readings)
}

// A pair that goes back, or gains more than an hour on the clock, counts for nothing.
pub spec fn possible_gain(first: Reading, second: Reading) -> Int {
  gain = second.shown - first.shown
  if 0 <= gain <= second.at - first.at + hour { gain } else { 0 }
}

pub spec fn may_have_gained(
  gain: Int,
  previous: Reading,
  reading: Reading,
  readings: [Reading],
) -> Bool {
  any a in readings {
    any b in readings {
      is_version_of(previous, a) and is_version_of(reading, b) and possible_gain(a, b) == gain
    }
  }
}

pub spec fn is_largest_corrected_gain(
  gain: Int,
  previous: Reading,
  reading: Reading,
  readings: [Reading],
) -> Bool {
  if not are_both_corrected(previous, reading, readings) { return gain == 0 }

  (gain == 0 or may_have_gained(gain, previous, reading, readings)) and every a in readings {
    every b in readings {
      if is_version_of(previous, a) and is_version_of(reading, b) { possible_gain(a, b) <= gain }
    }
  }
}

pub spec fn corrected_gain(previous: Reading, reading: Reading, readings: [Reading]) -> Int {
  opaque

  claim is_largest_corrected_gain(result, previous, reading, readings)

  if not are_both_corrected(previous, reading, readings) { return 0 }
  largest_gain_up_to(reading.at - previous.at + hour, previous, reading, readings)
}

// `readings` has those that are set aside too.
pub spec fn span_between(previous: Reading?, reading: Reading, readings: [Reading]) -> Span {
  if previous is some(before)
      and before.counter == reading.counter
      and 0 <= reading.shown - before.shown <= reading.at - before.at {
    gain = max(reading.shown - before.shown, corrected_gain(before, reading, readings))
    return Span { start: before.at, end: reading.at, most_run: min(gain, reading.at - before.at) }
  }

  nonstop(previous?.at else earliest, reading.at)
}

pub spec fn spans_up_to(kept: [Reading], readings: [Reading]) -> [Span] {
  reading = kept.last() else return []
  earlier = kept[..kept.size - 1]
  spans_up_to(earlier, readings) + [span_between(earlier.last(), reading, readings)]
}

// An engine's whole history.
pub spec fn measured(readings: [Reading], now: Time) -> [Span] {
  opaque

  kept = relied_on(readings, now)
  spans_up_to(kept, ordered(considered(readings, now)))
    + [nonstop(kept.last()?.at else earliest, now)]
}

// Each span starts where the one before it ends.
pub spec fn covers(spans: [Span], start: Int, end: Int) -> Bool {
  last = spans.last() else return start == end
  last.end == end and covers(spans[..spans.size - 1], start, last.start)
}

// The span allows for nonstop running, or for just what one counter gained between two readings.
pub spec fn is_nonstop_or_a_gain(span: Span, readings: [Reading]) -> Bool {
  span.most_run == span.end - span.start or any first in readings {
    any second in readings {
      first.counter == second.counter
        and first.at == span.start
        and second.at == span.end
        and span.most_run == second.shown - first.shown
    }
  }
}

// The same, but it may allow for more, as it does where the readings were corrected.
pub spec fn is_nonstop_or_at_least_a_gain(span: Span, readings: [Reading]) -> Bool {
  span.most_run == span.end - span.start or any first in readings {
    any second in readings {
      first.counter == second.counter
        and first.at == span.start
        and second.at == span.end
        and 0 <= second.shown - first.shown <= span.most_run
    }
  }
}

// ## Counters in doubt

// The reading is set aside for gaining on the clock, and doesn't take the last one used along.
pub spec fn is_set_aside_alone(kept: [Reading], reading: Reading) -> Bool {
  firm = firm_for(reading, kept)
  is_far_too_high(firm.last(), reading)
    and not went_back(kept.last(), reading)
    and not is_disputed_by(firm, reading)
}

// The counter's last among the sorted readings, if that's set aside alone.
pub spec fn doubtful_end(sorted: [Reading], counter: Text) -> Reading? {
  claim if result is some(last) { last.counter == counter and sorted.has(last) }

  reading = sorted.last() else return none
  earlier = sorted[..sorted.size - 1]
  if reading.counter != counter { return doubtful_end(earlier, counter) }
  if is_set_aside_alone(used(earlier, reading), reading) { reading } else { none }
}

pub spec fn is_taken_for_new(kept: [Reading], reading: Reading, next: Reading?) -> Bool {
  went_back(kept.last(), reading) and not is_too_low(kept.last(), reading, next)
}

// The counter's last reading that was in doubt when a later one was taken for a new counter.
pub spec fn lasting_doubt(sorted: [Reading], next: Reading?, counter: Text) -> Reading? {
  claim if result is some(high) { high.counter == counter and sorted.has(high) }

  reading = sorted.last() else return none
  earlier = sorted[..sorted.size - 1]
  if reading.counter == counter
      and is_taken_for_new(used(earlier, reading), reading, next)
      and doubtful_end(earlier, counter) is some(end)
      and end.at < reading.at {
    return end
  }

  lasting_doubt(earlier, reading, counter)
}

pub spec fn last_in_doubt(sorted: [Reading], counter: Text) -> Reading? {
  doubtful_end(sorted, counter) else lasting_doubt(sorted, none, counter)
}

pub spec fn is_in_doubt(counter: CounterInDoubt, readings: [Reading], now: Time) -> Bool {
  past = considered(readings, now)
  last_in_doubt(ordered(past), counter.reading.counter) == counter.reading
    and service(past, counter.reading.counter)?.0 == counter.first_read
}

// Of two values for one moment, the lower is the latest.
pub spec fn is_latest(reading: Reading, readings: [Reading]) -> Bool {
  every other in readings {
    other.counter != reading.counter
      or other.at < reading.at
      or (other.at == reading.at and other.shown >= reading.shown)
  }
}

// A counter's latest reading is in doubt just when it's set aside alone, whatever other counters
// show after that.
pub proof fn doubt_goes_by_the_latest(readings: [Reading], i: Int) {
  spec sorted = ordered(readings)

  require 0 <= i < sorted.size and is_latest(sorted[i], readings)

  claim doubtful_end(sorted, sorted[i].counter)
    == if is_set_aside_alone(used(sorted[..i], sorted[i]), sorted[i]) { sorted[i] } else { none }

  prove every j in i + 1..sorted.size { sorted[j].counter != sorted[i].counter }
}

// Whatever follows the guess that it was replaced, a counter stays in doubt up to that reading or a
// later one. So every part that was named still is.
pub proof fn guess_ends_no_doubt(readings: [Reading], i: Int, high: Reading) {
  spec sorted = ordered(readings)

  require 0 <= i < sorted.size and doubtful_end(sorted[..i], sorted[i].counter) == high
  require high.at < sorted[i].at
  require is_taken_for_new(used(sorted[..i], sorted[i]), sorted[i], sorted.get(i + 1))

  claim last_in_doubt(sorted, high.counter) is some(shown) and shown.at >= high.at

  doubt_lasts(sorted, i, high, sorted.size)
}

// ## What makes no difference

// The two lists of readings give the same history and the same last reading.
pub spec fn are_equivalent(readings: [Reading], others: [Reading], now: Time) -> Bool {
  relied_on(readings, now) == relied_on(others, now)
    and measured(readings, now) == measured(others, now)
}

pub spec fn have_same_doubts(readings: [Reading], others: [Reading], now: Time) -> Bool {
  every counter: CounterInDoubt {
    is_in_doubt(counter, readings, now) == is_in_doubt(counter, others, now)
  }
}

// The order of the reports, duplicates, and readings from the future make no difference.
pub proof fn order_is_ignored(readings: [Reading], others: [Reading], now: Time) {
  require every reading in readings { reading.at > now or others.has(reading) }
  require every reading in others { reading.at > now or readings.has(reading) }

  claim are_equivalent(readings, others, now)
  claim have_same_doubts(readings, others, now)

  a = up_to(readings, now)
  b = up_to(others, now)

  same_readings_same_repeats(a, b)
  same_readings_same_order(considered(readings, now), considered(others, now))
  same_are_relied_on(readings, others, now)
}

// Reading `i` alone is set aside as too low or too high, and the one just before it isn't low. That
// one would be judged by it, which is the limit that README.md gives.
pub spec fn is_lone_slip_at(i: Int, sorted: [Reading], readings: [Reading]) -> Bool {
  if not (1 <= i < sorted.size) { return false }
  if went_back(used(sorted[..i - 1], sorted[i - 1]).last(), sorted[i - 1]) { return false }

  kept = used(sorted[..i], sorted[i])
  is_too_low(kept.last(), sorted[i], sorted.get(i + 1))
    or (is_set_aside_alone(kept, sorted[i]) and settles_no_tie(sorted[i], readings))
}

// Where two counters were first read at once, their last readings settle which was replaced.
pub spec fn settles_no_tie(slip: Reading, readings: [Reading]) -> Bool {
  is_read_again = any other in readings {
    other != slip and other.counter == slip.counter and other.at >= slip.at
  }

  is_read_again or every other in readings {
    other.counter == slip.counter
      or service(readings, other.counter)?.0 != service(readings, slip.counter)?.0
  }
}

// Its counter is read after it was replaced, and isn't read again before that. So the slip may be
// the previous value that decides whether one of those readings is a repeat.
pub spec fn may_decide_a_repeat(slip: Reading, readings: [Reading]) -> Bool {
  is_still_reported = any reading in readings {
    reading.counter == slip.counter and is_after_replacement(reading, readings)
  }

  is_still_reported and every reading in readings {
    reading.counter != slip.counter
      or reading.at <= slip.at
      or is_after_replacement(reading, readings)
  }
}

// It's a value at one end of a span whose counter has several at both.
pub spec fn still_counts(slip: Reading, kept: [Reading], readings: [Reading]) -> Bool {
  any j in 1..kept.size {
    kept[j - 1].counter == kept[j].counter
      and kept[j - 1].at < kept[j].at
      and (is_version_of(kept[j - 1], slip) or is_version_of(kept[j], slip))
      and are_both_corrected(kept[j - 1], kept[j], readings)
  }
}

// The reading after the slip is taken for a new counter, which keeps the slip's doubt or would have
// kept the one before it.
pub spec fn decides_a_lasting_doubt(i: Int, sorted: [Reading]) -> Bool {
  0 <= i < sorted.size - 1
    and is_taken_for_new(used(sorted[..i], sorted[i]), sorted[i + 1], sorted.get(i + 2))
    and (sorted[i].at < sorted[i + 1].at
      or doubtful_end(sorted[..i], sorted[i].counter) is not none)
}

// It's as if the slip had never been sent, however many times it was. But a high one can put its
// counter in doubt, as its latest reading or its last before a guessed replacement.
pub proof fn slip_is_ignored(readings: [Reading], now: Time, i: Int, slip: Reading) {
  spec all = considered(readings, now)
  spec others = readings.filter(reading => reading != slip)

  require ordered(all).get(i) == slip and is_lone_slip_at(i, ordered(all), all)
  require not may_decide_a_repeat(slip, up_to(readings, now))
  require not still_counts(slip, relied_on(readings, now), ordered(all))

  claim are_equivalent(readings, others, now)
  claim is_latest(slip, all)
    or decides_a_lasting_doubt(i, ordered(all))
    or have_same_doubts(readings, others, now)

  past = up_to(readings, now)
  rest = up_to(others, now)
  prove is_all_but(slip, rest, past)
  slip_is_not_first(all, i)
  repeats_hide_no_tie(slip, past)
  slip_hides_no_repeat(slip, rest, past)
  slip_is_skipped(all, considered(others, now), i, slip)
  same_are_relied_on(readings, others, now)
  slip_widens_no_span(
    slip,
    relied_on(readings, now),
    ordered(considered(others, now)),
    ordered(all),
  )
}

// That covers a low reading from when its counter was still in use, however often the counter is
// reported after its replacement. No newer counter may have been first read at the same moment as
// that one.
pub proof fn low_reading_in_use_is_ignored(readings: [Reading], now: Time, i: Int, slip: Reading) {
  spec past = up_to(readings, now)
  spec all = considered(readings, now)
  spec sorted = ordered(all)
  spec others = readings.filter(reading => reading != slip)

  require sorted.get(i) == slip and is_lone_slip_at(i, sorted, all)
  require is_too_low(used(sorted[..i], slip).last(), slip, sorted.get(i + 1))
  require every other in past {
    not is_newer(other.counter, slip.counter, past)
      or (other.at >= slip.at and other.at > (service(past, slip.counter)?.0 else earliest))
  }

  require not still_counts(slip, relied_on(readings, now), sorted)

  claim are_equivalent(readings, others, now)
  claim have_same_doubts(readings, others, now)

  next_is_in_use(past, i)
  slip_is_ignored(readings, now, i, slip)
}

// ## Readings with nothing wrong in them

// No counter goes back or gains on the clock, and one is only in use after another's last reading.
pub spec fn are_sound(readings: [Reading]) -> Bool {
  every first in readings {
    every second in readings {
      if first.counter == second.counter {
        first.at > second.at or 0 <= second.shown - first.shown <= second.at - first.at
      } else {
        a = service(readings, first.counter) else (0, 0)
        b = service(readings, second.counter) else (0, 0)
        a.1 <= b.0 or b.1 <= a.0
      }
    }
  }
}

pub proof fn sound_readings_are_all_used(readings: [Reading], now: Time) {
  require are_sound(up_to(readings, now))

  claim considered(readings, now) == up_to(readings, now)
  claim relied_on(readings, now) == ordered(up_to(readings, now))

  all = up_to(readings, now)
  sorted = ordered(all)

  prove every reading in all { not is_after_replacement(reading, all) }
  all_are_used(sorted, none)
}

pub proof fn sound_readings_leave_no_doubt(
  readings: [Reading],
  now: Time,
  counter: CounterInDoubt,
) {
  require are_sound(up_to(readings, now))

  claim not is_in_doubt(counter, readings, now)

  sound_readings_are_all_used(readings, now)
  none_is_doubtful(ordered(up_to(readings, now)), none, counter.reading.counter)
}

// A low reading between two good ones costs no good reading, unless a new counter could have got
// from it to the second of them. This doesn't rely on how `used` words the rule.
pub proof fn low_reading_costs_nothing(
  good: [Reading],
  now: Time,
  before: Reading,
  low: Reading,
  after: Reading,
) {
  require are_sound(good) and every reading in good { reading.at <= now }
  require good.has(before) and good.has(after)
  require before.counter == low.counter and low.counter == after.counter
  require before.at <= low.at < after.at
  require every reading in good { not (before.at < reading.at < after.at) }
  require low.shown < before.shown and after.shown - low.shown > after.at - low.at

  claim are_equivalent(good + [low], good, now)
  claim have_same_doubts(good + [low], good, now)

  all = good + [low]
  sorted = ordered(all)
  prove up_to(all, now) == all and up_to(good, now) == good
  prove all.filter(reading => reading != low) == good
  prove every reading in all {
    service(all, reading.counter) == service(good, reading.counter)
  }

  prove every reading in all { not is_after_replacement(reading, all) }
  prove considered(all, now) == all
  prove sorted.has(low)
  if sorted.find(low) is some(i) {
    rest_keep_their_order(sorted, i, all, good)
    lies_between(good, sorted, i, before, after)
    prove every j in 1..i { follows_on(sorted[j - 1], sorted[j]) } by {
      prove comes_before(sorted[j - 1], sorted[j], good)
    }

    all_are_used(sorted[..i], sorted[i])
    all_are_used(sorted[..i - 1], sorted[i - 1])
    one_wrong_value_never_counts(low, good, relied_on(all, now), sorted)
    slip_is_ignored(all, now, i, low)
  }
}

// The reading gives the final value of one of the good counters again, after the first reading of
// one that came into use later.
pub spec fn is_from_stopped_counter(reading: Reading, good: [Reading]) -> Bool {
  (first_read, last_read) = service(good, reading.counter) else return false
  good.has(Reading { ..reading, at: last_read }) and any other in good {
    service(good, other.counter) is some((replaced, _)) and first_read < replaced < reading.at
  }
}

// However often stopped counters are reported, it changes nothing. This doesn't rely on how
// `without_repeats` words the rule.
pub proof fn stopped_counters_cost_nothing(good: [Reading], stopped: [Reading], now: Time) {
  require are_sound(good) and every reading in good + stopped { reading.at <= now }
  require every reading in stopped { is_from_stopped_counter(reading, good) }
  require every a in good {
    every b in good {
      a.counter == b.counter or service(good, a.counter)?.0 != service(good, b.counter)?.0
    }
  }

  claim are_equivalent(good + stopped, good, now)
  claim have_same_doubts(good + stopped, good, now)

  all = good + stopped
  prove up_to(all, now) == all and up_to(good, now) == good
  prove every reading in stopped {
    service(good, reading.counter) is some((_, last)) and last < reading.at
  }

  prove every reading in all {
    service(all, reading.counter)?.0 == service(good, reading.counter)?.0
  }

  prove every reading in good { not is_after_replacement(reading, all) }
  prove every reading in stopped { is_after_replacement(reading, all) }
  prove every reading in stopped { is_repeat(reading, all) } by {
    if service(good, reading.counter) is some((_, at)) {
      standing_still_is_repeating(Reading { ..reading, at }, reading, all)
    }
  }

  sound_readings_are_all_used(good, now)
  same_readings_same_order(considered(all, now), good)
  same_are_relied_on(all, good, now)
}
