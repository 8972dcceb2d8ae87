// Lemmas for the claims about readings.
part of counters

// Puts some of the readings in order, one at a time.
spec fn arranged(picked: [Reading], readings: [Reading]) -> [Reading] {
  claim every reading in picked { result.has(reading) }
  claim every reading in result { picked.has(reading) }
  claim every j in 0..result.size {
    every i in 0..j { comes_before(result[i], result[j], readings) }
  }

  last = picked.last() else return []
  sorted = arranged(picked[..picked.size - 1], readings)
  if sorted.has(last) { return sorted }
  at = sorted.find_where(other => comes_before(last, other, readings)) else sorted.size
  prove every i in 0..at { comes_before(sorted[i], last, readings) }
  prove every i in at..sorted.size { comes_before(last, sorted[i], readings) }
  sorted[..at] + [last] + sorted[at..]
}

proof fn has_one_ordering(sorted: [Reading], readings: [Reading]) {
  require is_ordering_of(sorted, readings)

  claim sorted == ordered(readings)

  same_members_sorted(sorted, ordered(readings), (a, b) => comes_before(a, b, readings))
}

proof fn dedup_gives_ordering(sorted: [Reading], readings: [Reading]) {
  require every reading in readings { sorted.has(reading) }
  require every reading in sorted { readings.has(reading) }
  require every j in 0..sorted.size {
    every i in 0..j { not comes_before(sorted[j], sorted[i], readings) }
  }

  claim is_ordering_of(sorted.deduped(), readings)

  once = sorted.deduped()
  prove every j in 0..once.size {
    every i in 0..j { not comes_before(once[j], once[i], readings) }
  }

  prove every j in 1..once.size { comes_before(once[j - 1], once[j], readings) }
  prove every j in 0..once.size {
    every i in 0..j { comes_before(once[i], once[j], readings) }
  }
}

spec fn have_same_members(readings: [Reading], others: [Reading]) -> Bool {
  (every reading in readings { others.has(reading) })
    and every reading in others { readings.has(reading) }
}

proof fn same_readings_same_order(readings: [Reading], others: [Reading]) {
  require have_same_members(readings, others)

  claim ordered(readings) == ordered(others)
  claim every counter: Text { service(readings, counter) == service(others, counter) }

  has_one_ordering(ordered(readings), others)
}

proof fn same_readings_same_repeats(readings: [Reading], others: [Reading]) {
  require have_same_members(readings, others)

  claim every reading in readings {
    is_after_replacement(reading, readings) == is_after_replacement(reading, others)
      and is_repeat(reading, readings) == is_repeat(reading, others)
  }

  same_readings_same_order(readings, others)
}

proof fn same_repeats_are_hidden(
  kept: [Reading],
  follows_replacement: fn(Reading) -> Bool,
  follows_replacement_too: fn(Reading) -> Bool,
) {
  require every reading in kept {
    follows_replacement(reading) == follows_replacement_too(reading)
  }

  claim without_hidden_repeats(kept, follows_replacement)
    == without_hidden_repeats(kept, follows_replacement_too)

  if kept.size > 0 {
    same_repeats_are_hidden(kept[..kept.size - 1], follows_replacement, follows_replacement_too)
  }
}

proof fn same_are_relied_on(readings: [Reading], others: [Reading], now: Time) {
  spec kept = used(ordered(considered(others, now)), none)

  require used(ordered(considered(readings, now)), none) == kept
  require every reading in kept {
    is_after_replacement(reading, up_to(readings, now))
      == is_after_replacement(reading, up_to(others, now))
  }

  claim relied_on(readings, now) == relied_on(others, now)

  same_repeats_are_hidden(
    kept,
    reading => is_after_replacement(reading, up_to(readings, now)),
    reading => is_after_replacement(reading, up_to(others, now)),
  )
}

spec fn is_right_verdict(
  verdict: Verdict,
  kept: [Reading],
  reading: Reading,
  next: Reading?,
) -> Bool {
  firm = firm_for(reading, kept)
  if is_too_low(kept.last(), reading, next) { return verdict is :too_low }
  if went_back(kept.last(), reading) { return verdict is :new_counter }
  if is_disputed_by(firm, reading) { return verdict is :disputes_last(size) and size == firm.size }
  if is_far_too_high(firm.last(), reading) { return verdict is :too_high }
  verdict is :fits(size) and size == firm.size
}

// The stages of `rebuild` work on the sorted readings, and the rules on those that were sent.
proof fn stages_follow_the_rules(readings: [Reading], now: Time) {
  spec past = up_to(readings, now)
  spec sorted = ordered(past)
  spec kept = used(ordered(considered(readings, now)), none)

  claim ordered(without_repeats(sorted, sorted)) == ordered(considered(readings, now))
  claim every marked: Set<Reading> {
    if every reading in sorted { marked.has(reading) == is_after_replacement(reading, sorted) } {
      without_hidden_repeats(kept, reading => marked.has(reading)) == relied_on(readings, now)
    }
  } by {
    same_repeats_are_hidden(
      kept,
      reading => marked.has(reading),
      reading => is_after_replacement(reading, past),
    )
  }

  claim covers(measured(readings, now), earliest, now)
  claim every span in measured(readings, now) { is_nonstop_or_a_gain(span, readings) }

  same_readings_same_repeats(sorted, past)
  same_readings_same_order(without_repeats(sorted, sorted), considered(readings, now))
  measured_rests_on_readings(readings, now)
}

proof fn repeat_goes_by_last_read(sorted: [Reading], i: Int) {
  require are_in_order(sorted) and 0 <= i < sorted.size

  claim is_repeat(sorted[i], sorted)
    == (service(sorted[..i], sorted[i].counter) is some((_, at))
      and at < sorted[i].at
      and sorted.has(Reading { ..sorted[i], at }))
}

proof fn standing_still_is_repeating(since: Reading, reading: Reading, among: [Reading]) {
  require among.has(since) and precedes(since, reading)
  require every other in among {
    other.counter != reading.counter or other.at < since.at or other.shown == reading.shown
  }

  claim is_repeat(reading, among)
  decreases reading.at - since.at

  if among.find_where(other => precedes(other, reading) and other.at > since.at) is some(i) {
    standing_still_is_repeating(among[i], reading, among)
  }
}

proof fn first_reading_is_kept(counter: Text, past: [Reading]) {
  claim service(without_repeats(past, past), counter)?.0 == service(past, counter)?.0
}

proof fn repeats_hide_no_tie(slip: Reading, past: [Reading]) {
  require settles_no_tie(slip, without_repeats(past, past))

  claim settles_no_tie(slip, past)

  first_read = service(past, slip.counter)?.0
  if past.find_where(
    other => other.counter != slip.counter and service(past, other.counter)?.0 == first_read
  ) is some(i) {
    first_reading_is_kept(slip.counter, past)
    first_reading_is_kept(past[i].counter, past)
    prove any other in without_repeats(past, past) { other.counter == past[i].counter }
  }
}

spec fn is_all_but(slip: Reading, rest: [Reading], all: [Reading]) -> Bool {
  all.has(slip)
    and (every reading in rest { all.has(reading) and reading != slip })
    and every reading in all { reading == slip or rest.has(reading) }
}

proof fn slip_is_not_first(all: [Reading], i: Int) {
  spec sorted = ordered(all)

  require is_lone_slip_at(i, sorted, all)

  claim any previous in all { precedes(previous, sorted[i]) }

  prove used(sorted[..i], sorted[i]).last() is some(previous)
    and sorted[..i].has(previous)
    and previous.counter == sorted[i].counter
    and comes_before(previous, sorted[i], all)
}

proof fn counters_keep_their_order(slip: Reading, rest: [Reading], all: [Reading]) {
  require is_all_but(slip, rest, all) and settles_no_tie(slip, all)
  require any other in rest { other.counter == slip.counter and other.at <= slip.at }

  claim every a in rest { service(rest, a.counter)?.0 == service(all, a.counter)?.0 }
  claim every a in rest {
    every b in rest {
      is_newer(a.counter, b.counter, rest) == is_newer(a.counter, b.counter, all)
    }
  }

  prove every a in rest { service(rest, a.counter)?.0 == service(all, a.counter)?.0 }
  prove every a in rest {
    a.counter == slip.counter or service(rest, a.counter) == service(all, a.counter)
  }

  prove if any other in rest { other.counter == slip.counter and other.at >= slip.at } {
    service(rest, slip.counter) == service(all, slip.counter)
  }
}

proof fn slip_hides_no_repeat(slip: Reading, rest: [Reading], all: [Reading]) {
  require is_all_but(slip, rest, all) and settles_no_tie(slip, all)
  require any previous in all { precedes(previous, slip) }
  require not may_decide_a_repeat(slip, all)

  claim every reading in rest {
    is_after_replacement(reading, rest) == is_after_replacement(reading, all)
  }

  claim is_all_but(slip, without_repeats(rest, rest), without_repeats(all, all))

  counters_keep_their_order(slip, rest, all)

  prove every reading in rest {
    not is_after_replacement(reading, all) or is_repeat(reading, rest) == is_repeat(reading, all)
  } by {
    if is_after_replacement(reading, all) { slip_is_no_previous_value(slip, reading, rest, all) }
  }
}

proof fn slip_is_no_previous_value(
  slip: Reading,
  reading: Reading,
  rest: [Reading],
  all: [Reading],
) {
  require is_all_but(slip, rest, all) and not may_decide_a_repeat(slip, all)
  require all.has(reading) and is_after_replacement(reading, all)

  claim is_repeat(reading, rest) == is_repeat(reading, all)

  if reading.counter == slip.counter {
    prove any between in rest {
      between.counter == slip.counter and slip.at < between.at < reading.at
    }
  }
}

// A newer counter's first reading would have come between the two.
proof fn next_is_in_use(past: [Reading], i: Int) {
  spec all = without_repeats(past, past)
  spec sorted = ordered(all)

  require 0 <= i < sorted.size - 1
  require sorted[i].counter == sorted[i + 1].counter and sorted[i].shown < sorted[i + 1].shown
  require every other in past {
    not is_newer(other.counter, sorted[i].counter, past)
      or (other.at >= sorted[i].at
        and other.at > (service(past, sorted[i].counter)?.0 else earliest))
  }

  claim sorted[i].at < sorted[i + 1].at and not is_after_replacement(sorted[i + 1], past)

  (slip, next) = (sorted[i], sorted[i + 1])
  prove comes_before(slip, next, all)
  if past.first_where(other => other.at < next.at and is_newer(other.counter, slip.counter, past))
      is some(newer) {
    first_reading_is_kept(newer.counter, past)
    first_reading_is_kept(slip.counter, past)
    if all.first_where(
      other => other.counter == newer.counter and other.at == service(all, newer.counter)?.0
    ) is some(first) {
      prove comes_before(slip, first, all) and comes_before(first, next, all)
      prove sorted.has(first)
    }
  }
}

proof fn slip_is_skipped(all: [Reading], rest: [Reading], i: Int, slip: Reading) {
  spec sorted = ordered(all)

  require sorted.get(i) == slip and is_lone_slip_at(i, sorted, all) and is_all_but(slip, rest, all)

  claim used(sorted, none) == used(ordered(rest), none)
  claim is_latest(slip, all) or decides_a_lasting_doubt(i, sorted) or every counter: Text {
    last_in_doubt(sorted, counter) == last_in_doubt(ordered(rest), counter)
      and service(all, counter)?.0 == service(rest, counter)?.0
  }

  slip_is_not_first(all, i)
  if i + 1 < sorted.size { prove comes_before(slip, sorted[i + 1], all) }
  rest_keep_their_order(sorted, i, all, rest)
  skipping_changes_nothing(sorted, all, i, sorted.size)
  if not is_latest(slip, all) and not decides_a_lasting_doubt(i, sorted) {
    prove every counter: Text {
      last_in_doubt(sorted, counter) == last_in_doubt(ordered(rest), counter)
        and service(all, counter)?.0 == service(rest, counter)?.0
    } by {
      prove any j in i + 1..sorted.size { sorted[j].counter == slip.counter }
      skipping_leaves_the_doubt(sorted, all, i, sorted.size, counter)
      skipping_leaves_the_lasting_doubt(sorted, all, i, sorted.size, counter)
    }
  }
}

// Tries each gain in turn, from `limit` down.
spec fn largest_gain_up_to(
  limit: Int,
  previous: Reading,
  reading: Reading,
  readings: [Reading],
) -> Int {
  claim result == 0 or (result > 0 and may_have_gained(result, previous, reading, readings))
  claim every a in readings {
    every b in readings {
      if is_version_of(previous, a) and is_version_of(reading, b) {
        not (result < possible_gain(a, b) <= limit)
      }
    }
  }

  decreases max(limit, 0)

  if limit <= 0 { return 0 }
  if may_have_gained(limit, previous, reading, readings) { return limit }
  largest_gain_up_to(limit - 1, previous, reading, readings)
}

proof fn slip_widens_no_span(slip: Reading, kept: [Reading], rest: [Reading], all: [Reading]) {
  require is_all_but(slip, rest, all) and not still_counts(slip, kept, all)

  claim spans_up_to(kept, all) == spans_up_to(kept, rest)

  if kept.last() is some(reading) {
    earlier = kept[..kept.size - 1]
    slip_widens_no_span(slip, earlier, rest, all)
    if earlier.last() is some(previous)
        and previous.counter == reading.counter
        and previous.at < reading.at {
      slip_changes_no_gain(slip, previous, reading, rest, all)
    }
  }
}

proof fn slip_changes_no_gain(
  slip: Reading,
  previous: Reading,
  reading: Reading,
  rest: [Reading],
  all: [Reading],
) {
  require is_all_but(slip, rest, all)
  require not (is_version_of(previous, slip) or is_version_of(reading, slip))
    or not are_both_corrected(previous, reading, all)

  claim corrected_gain(previous, reading, all) == corrected_gain(previous, reading, rest)
}

proof fn one_wrong_value_never_counts(
  slip: Reading,
  good: [Reading],
  kept: [Reading],
  all: [Reading],
) {
  require are_sound(good) and every reading in all { reading == slip or good.has(reading) }

  claim not still_counts(slip, kept, all)
}

proof fn skipping_changes_nothing(sorted: [Reading], all: [Reading], i: Int, count: Int) {
  require is_lone_slip_at(i, sorted, all) and i < count <= sorted.size

  claim used(sorted[..count], sorted.get(count))
    == used(sorted[..i] + sorted[i + 1..count], sorted.get(count))
  decreases count

  prove sorted[..count][..count - 1] == sorted[..count - 1]

  if count == i + 1 {
    prove sorted[..i][..i - 1] == sorted[..i - 1]
    prove used(sorted[..i], sorted[i]) == used(sorted[..i], sorted.get(count))
    prove sorted[..i] + sorted[i + 1..count] == sorted[..i]
  } else {
    skipping_changes_nothing(sorted, all, i, count - 1)
    shorter = sorted[..i] + sorted[i + 1..count]
    prove shorter[..shorter.size - 1] == sorted[..i] + sorted[i + 1..count - 1]
    prove shorter.last() == sorted[count - 1]
  }
}

proof fn skipping_leaves_the_doubt(
  sorted: [Reading],
  all: [Reading],
  i: Int,
  count: Int,
  counter: Text,
) {
  require is_lone_slip_at(i, sorted, all) and i < count <= sorted.size
  require sorted[i].counter != counter or any j in i + 1..count { sorted[j].counter == counter }

  claim doubtful_end(sorted[..count], counter)
    == doubtful_end(sorted[..i] + sorted[i + 1..count], counter)
  decreases count

  prove sorted[..count][..count - 1] == sorted[..count - 1]

  if count == i + 1 {
    prove sorted[..i] + sorted[i + 1..count] == sorted[..i]
  } else {
    shorter = sorted[..i] + sorted[i + 1..count]
    prove shorter[..shorter.size - 1] == sorted[..i] + sorted[i + 1..count - 1]
    prove shorter.last() == sorted[count - 1]
    if sorted[count - 1].counter == counter {
      skipping_changes_nothing(sorted, all, i, count - 1)
    } else {
      skipping_leaves_the_doubt(sorted, all, i, count - 1, counter)
    }
  }
}

proof fn last_used_has_the_last_counter(sorted: [Reading], next: Reading?) {
  claim used(sorted, next).last()?.counter == sorted.last()?.counter
}

proof fn skipping_leaves_the_lasting_doubt(
  sorted: [Reading],
  all: [Reading],
  i: Int,
  count: Int,
  counter: Text,
) {
  require is_lone_slip_at(i, sorted, all) and i < count <= sorted.size
  require not decides_a_lasting_doubt(i, sorted)

  claim lasting_doubt(sorted[..count], sorted.get(count), counter)
    == lasting_doubt(sorted[..i] + sorted[i + 1..count], sorted.get(count), counter)
  decreases count

  prove sorted[..count][..count - 1] == sorted[..count - 1]

  if count == i + 1 {
    prove sorted[..i][..i - 1] == sorted[..i - 1]
    prove lasting_doubt(sorted[..i], sorted[i], counter)
      == lasting_doubt(sorted[..i], sorted.get(count), counter)
    prove sorted[..i] + sorted[i + 1..count] == sorted[..i]
  } else {
    skipping_leaves_the_lasting_doubt(sorted, all, i, count - 1, counter)
    skipping_changes_nothing(sorted, all, i, count - 1)
    (earlier, reading) = (sorted[..count - 1], sorted[count - 1])
    shorter = sorted[..i] + sorted[i + 1..count]
    prove shorter[..shorter.size - 1] == sorted[..i] + sorted[i + 1..count - 1]
    prove shorter.last() == reading
    if reading.counter == counter
        and is_taken_for_new(used(earlier, reading), reading, sorted.get(count)) {
      last_used_has_the_last_counter(earlier, reading)
      prove sorted[count - 2].counter == counter
      if count > i + 2 {
        skipping_leaves_the_doubt(sorted, all, i, count - 1, counter)
      } else {
        prove earlier[..i] == sorted[..i] and sorted[..i] + sorted[i + 1..count - 1] == sorted[..i]
        prove used(earlier, reading) == used(sorted[..i], sorted[i])
      }
    }
  }
}

proof fn doubt_lasts(sorted: [Reading], i: Int, high: Reading, count: Int) {
  require are_in_order(sorted) and 0 <= i < count <= sorted.size
  require doubtful_end(sorted[..i], sorted[i].counter) == high and high.at < sorted[i].at
  require is_taken_for_new(used(sorted[..i], sorted[i]), sorted[i], sorted.get(i + 1))

  claim lasting_doubt(sorted[..count], sorted.get(count), high.counter) is some(kept)
    and kept.at >= high.at
  claim if doubtful_end(sorted[..count], high.counter) is some(end) { end.at >= high.at }
  decreases count

  if count > i + 1 { doubt_lasts(sorted, i, high, count - 1) }
}

proof fn rest_keep_their_order(sorted: [Reading], i: Int, all: [Reading], rest: [Reading]) {
  require is_ordering_of(sorted, all) and 0 <= i < sorted.size
  require every reading in rest { all.has(reading) and reading != sorted[i] }
  require every reading in all { reading == sorted[i] or rest.has(reading) }
  require any other in rest {
    other.counter == sorted[i].counter and other.at <= sorted[i].at
  }

  require settles_no_tie(sorted[i], all)

  claim sorted[..i] + sorted[i + 1..] == ordered(rest)

  slip = sorted[i]
  shorter = sorted[..i] + sorted[i + 1..]
  counters_keep_their_order(slip, rest, all)
  prove every a in rest {
    every b in rest { comes_before(a, b, rest) == comes_before(a, b, all) }
  }

  prove every j in 0..sorted.size { j == i or sorted[j] != slip }

  has_one_ordering(shorter, rest)
}

spec fn follows_on(previous: Reading, reading: Reading) -> Bool {
  not went_back(previous, reading) and not is_too_high(previous, reading)
}

proof fn all_are_used(sorted: [Reading], next: Reading?) {
  require every i in 1..sorted.size { follows_on(sorted[i - 1], sorted[i]) }

  claim used(sorted, next) == sorted

  if sorted.last() is some(last) { all_are_used(sorted[..sorted.size - 1], last) }
}

proof fn none_is_doubtful(sorted: [Reading], next: Reading?, counter: Text) {
  require every i in 1..sorted.size { follows_on(sorted[i - 1], sorted[i]) }

  claim doubtful_end(sorted, counter) is none and lasting_doubt(sorted, next, counter) is none

  if sorted.last() is some(last) {
    all_are_used(sorted[..sorted.size - 1], last)
    none_is_doubtful(sorted[..sorted.size - 1], last, counter)
  }
}

// In order, a sound counter's readings aren't interrupted by another's.
pub proof fn counter_is_unbroken(readings: [Reading], i: Int, j: Int) {
  require are_sound(readings) and 0 <= i < j < ordered(readings).size
  require ordered(readings)[i].counter == ordered(readings)[j].counter

  claim ordered(readings)[j - 1].counter == ordered(readings)[j].counter

  sorted = ordered(readings)
  if i < j - 1 { prove comes_before(sorted[i], sorted[j - 1], readings) }
}

pub proof fn spans_are_listed(kept: [Reading], readings: [Reading]) {
  claim every j in 1..kept.size {
    spans_up_to(kept, readings).has(span_between(kept[j - 1], kept[j], readings))
  }

  if kept.size > 0 { spans_are_listed(kept[..kept.size - 1], readings) }
}

// What `rebuild` claims of its spans, and that none is less than the readings that are used give.
pub proof fn measured_rests_on_readings(readings: [Reading], now: Time) {
  claim covers(measured(readings, now), earliest, now)
  claim every span in measured(readings, now) { is_nonstop_or_a_gain(span, readings) }
  claim every span in measured(readings, now) {
    is_nonstop_or_at_least_a_gain(span, relied_on(readings, now))
  }

  sorted = ordered(considered(readings, now))
  kept = relied_on(readings, now)

  used_are_in_order(sorted, none)
  rest_are_in_order(
    used(sorted, none),
    reading => is_after_replacement(reading, up_to(readings, now)),
  )
  spans_cover(kept, sorted)
  spans_rest_on_readings(kept, sorted, readings, kept.size)
}

spec fn are_in_order(readings: [Reading]) -> Bool {
  every j in 0..readings.size {
    every i in 0..j {
      readings[i].at <= readings[j].at
        and (readings[i].counter != readings[j].counter or precedes(readings[i], readings[j]))
    }
  }
}

proof fn used_are_in_order(sorted: [Reading], next: Reading?) {
  require are_in_order(sorted)

  claim are_in_order(used(sorted, next))

  if sorted.last() is some(last) { used_are_in_order(sorted[..sorted.size - 1], last) }
}

proof fn rest_are_in_order(kept: [Reading], follows_replacement: fn(Reading) -> Bool) {
  require are_in_order(kept)

  claim are_in_order(without_hidden_repeats(kept, follows_replacement))

  if kept.size > 0 {
    rest_are_in_order(kept[..kept.size - 1], follows_replacement)
  }
}

proof fn spans_cover(kept: [Reading], sorted: [Reading]) {
  require are_in_order(kept)

  claim covers(spans_up_to(kept, sorted), earliest, kept.last()?.at else earliest)

  if kept.size > 0 { spans_cover(kept[..kept.size - 1], sorted) }
}

proof fn spans_rest_on_readings(
  kept: [Reading],
  sorted: [Reading],
  readings: [Reading],
  count: Int,
) {
  require 0 <= count <= kept.size
  require every reading in kept { readings.has(reading) }
  require every reading in sorted { readings.has(reading) }

  claim every span in spans_up_to(kept[..count], sorted) {
    is_nonstop_or_a_gain(span, readings) and is_nonstop_or_at_least_a_gain(span, kept)
  }

  decreases count

  if count > 0 { spans_rest_on_readings(kept, sorted, readings, count - 1) }
}

proof fn lies_between(good: [Reading], sorted: [Reading], i: Int, before: Reading, after: Reading) {
  require are_sound(good) and good.has(before) and good.has(after) and 0 <= i < sorted.size
  require is_ordering_of(sorted, good + [sorted[i]])
    and sorted[..i] + sorted[i + 1..] == ordered(good)
  require before.counter == sorted[i].counter and sorted[i].counter == after.counter
  require before.at <= sorted[i].at < after.at and sorted[i].shown < before.shown
  require every reading in good { not (before.at < reading.at < after.at) }

  claim 1 <= i < sorted.size - 1 and sorted[i - 1] == before and sorted[i + 1] == after

  rest = ordered(good)
  if sorted.find(before) is some(b) and sorted.find(after) is some(a) {
    prove b < i < a
    prove rest[b] == before and rest[a - 1] == after
    counter_is_unbroken(good, b, a - 1)
    prove good.has(rest[a - 2]) and comes_before(rest[a - 2], after, good)
    prove rest[a - 2] == before
  }
}
