// Lemmas for the claims about readings.
part of counters

// Puts some of the readings in order, one at a time.
spec fn arranged(picked: [Reading], readings: [Reading]) -> [Reading] {
  claim every reading in picked { result.has(reading) }
  claim every reading in result { picked.has(reading) }
  claim every j in 0..result.size {
    every i in 0..j { comes_before(result[i], result[j], readings) }
  }

  last = picked.last() else return []
  sorted = arranged(picked[..picked.size - 1], readings)
  if sorted.has(last) { return sorted }
  at = sorted.find_where(other => comes_before(last, other, readings)) else sorted.size
  prove every i in 0..at { comes_before(sorted[i], last, readings) }
  prove every i in at..sorted.size { comes_before(last, sorted[i], readings) }
  sorted[..at] + [last] + sorted[at..]
}

proof fn has_one_ordering(sorted: [Reading], readings: [Reading]) {
  require is_ordering_of(sorted, readings)

  claim sorted == ordered(readings)

  same_members_sorted(sorted, ordered(readings), (a, b) => comes_before(a, b, readings))
}

proof fn dedup_gives_ordering(sorted: [Reading], readings: [Reading]) {
  require every reading in readings { sorted.has(reading) }
  require every reading in sorted { readings.has(reading) }
  require every j in 0..sorted.size {
    every i in 0..j { not comes_before(sorted[j], sorted[i], readings) }
  }

  claim is_ordering_of(sorted.deduped(), readings)

  once = sorted.deduped()
  prove every j in 0..once.size {
    every i in 0..j { not comes_before(once[j], once[i], readings) }
  }

  prove every j in 1..once.size { comes_before(once[j - 1], once[j], readings) }
  prove every j in 0..once.size {
    every i in 0..j { comes_before(once[i], once[j], readings) }
  }
}

proof fn skipping_changes_nothing(sorted: [Reading], all: [Reading], i: Int, count: Int) {
  require is_lone_slip_at(i, sorted, all) and i < count <= sorted.size

  claim used(sorted[..count], sorted.get(count))
    == used(sorted[..i] + sorted[i + 1..count], sorted.get(count))
  decreases count

  prove sorted[..count][..count - 1] == sorted[..count - 1]

  if count == i + 1 {
    prove sorted[..i][..i - 1] == sorted[..i - 1]
    prove used(sorted[..i], sorted[i]) == used(sorted[..i], sorted.get(count))
    prove sorted[..i] + sorted[i + 1..count] == sorted[..i]
  } else {
    skipping_changes_nothing(sorted, all, i, count - 1)
    shorter = sorted[..i] + sorted[i + 1..count]
    prove shorter[..shorter.size - 1] == sorted[..i] + sorted[i + 1..count - 1]
    prove shorter.last() == sorted[count - 1]
  }
}

proof fn skipping_leaves_the_doubt(
  sorted: [Reading],
  all: [Reading],
  i: Int,
  count: Int,
  counter: Text,
) {
  require is_lone_slip_at(i, sorted, all) and i < count <= sorted.size
  require sorted[i].counter != counter or any j in i + 1..count { sorted[j].counter == counter }

  claim doubtful_end(sorted[..count], counter)
    == doubtful_end(sorted[..i] + sorted[i + 1..count], counter)
  decreases count

  prove sorted[..count][..count - 1] == sorted[..count - 1]

  if count == i + 1 {
    prove sorted[..i] + sorted[i + 1..count] == sorted[..i]
  } else {
    shorter = sorted[..i] + sorted[i + 1..count]
    prove shorter[..shorter.size - 1] == sorted[..i] + sorted[i + 1..count - 1]
    prove shorter.last() == sorted[count - 1]
    if sorted[count - 1].counter == counter {
      skipping_changes_nothing(sorted, all, i, count - 1)
    } else {
      skipping_leaves_the_doubt(sorted, all, i, count - 1, counter)
    }
  }
}

proof fn rest_keep_their_order(sorted: [Reading], i: Int, all: [Reading], rest: [Reading]) {
  require is_ordering_of(sorted, all) and 0 <= i < sorted.size
  require every reading in rest { all.has(reading) and reading != sorted[i] }
  require every reading in all { reading == sorted[i] or rest.has(reading) }
  require any other in rest {
    other.counter == sorted[i].counter and other.at <= sorted[i].at
  }

  require settles_no_tie(sorted[i], all)

  claim sorted[..i] + sorted[i + 1..] == ordered(rest)

  slip = sorted[i]
  shorter = sorted[..i] + sorted[i + 1..]
  prove every a in rest { service(rest, a.counter)?.0 == service(all, a.counter)?.0 }
  prove every a in rest {
    a.counter == slip.counter or service(rest, a.counter) == service(all, a.counter)
  }

  prove if any other in rest { other.counter == slip.counter and other.at >= slip.at } {
    service(rest, slip.counter) == service(all, slip.counter)
  }

  prove every a in rest {
    every b in rest { comes_before(a, b, rest) == comes_before(a, b, all) }
  }

  prove every j in 0..sorted.size { j == i or sorted[j] != slip }

  has_one_ordering(shorter, rest)
}

spec fn follows_on(previous: Reading, reading: Reading) -> Bool {
  not went_back(previous, reading) and not is_too_high(previous, reading)
}

proof fn all_are_used(sorted: [Reading], next: Reading?) {
  require every i in 1..sorted.size { follows_on(sorted[i - 1], sorted[i]) }

  claim used(sorted, next) == sorted

  if sorted.last() is some(last) { all_are_used(sorted[..sorted.size - 1], last) }
}

proof fn none_is_doubtful(sorted: [Reading], counter: Text) {
  require every i in 1..sorted.size { follows_on(sorted[i - 1], sorted[i]) }

  claim doubtful_end(sorted, counter) is none

  if sorted.last() is some(last) {
    all_are_used(sorted[..sorted.size - 1], last)
    none_is_doubtful(sorted[..sorted.size - 1], counter)
  }
}

// In order, a sound counter's readings aren't interrupted by another's.
pub proof fn counter_is_unbroken(readings: [Reading], i: Int, j: Int) {
  require are_sound(readings) and 0 <= i < j < ordered(readings).size
  require ordered(readings)[i].counter == ordered(readings)[j].counter

  claim ordered(readings)[j - 1].counter == ordered(readings)[j].counter

  sorted = ordered(readings)
  if i < j - 1 { prove comes_before(sorted[i], sorted[j - 1], readings) }
}

pub proof fn spans_are_listed(kept: [Reading]) {
  claim every j in 1..kept.size { spans_up_to(kept).has(span_between(kept[j - 1], kept[j])) }

  if kept.size > 0 { spans_are_listed(kept[..kept.size - 1]) }
}

// What `rebuild` claims of its spans, with only the readings that are used to bear them out.
pub proof fn measured_is_borne_out(readings: [Reading], now: Time) {
  claim covers(measured(readings, now), earliest, now)
  claim every span in measured(readings, now) { is_borne_out(span, relied_on(readings, now)) }

  all = up_to(readings, now)
  sorted = ordered(all)
  kept = relied_on(readings, now)

  used_are_by_time(sorted, none)
  spans_cover(kept)
  spans_are_borne_out(kept, kept.size)
}

spec fn are_by_time(readings: [Reading]) -> Bool {
  every j in 0..readings.size {
    every i in 0..j { readings[i].at <= readings[j].at }
  }
}

proof fn used_are_by_time(sorted: [Reading], next: Reading?) {
  require are_by_time(sorted)

  claim are_by_time(used(sorted, next))

  if sorted.last() is some(last) { used_are_by_time(sorted[..sorted.size - 1], last) }
}

proof fn spans_cover(kept: [Reading]) {
  require are_by_time(kept)

  claim covers(spans_up_to(kept), earliest, kept.last()?.at else earliest)

  if kept.size > 0 { spans_cover(kept[..kept.size - 1]) }
}

proof fn spans_are_borne_out(kept: [Reading], count: Int) {
  require 0 <= count <= kept.size

  claim every span in spans_up_to(kept[..count]) { is_borne_out(span, kept) }
  decreases count

  if count > 0 { spans_are_borne_out(kept, count - 1) }
}

proof fn lies_between(good: [Reading], sorted: [Reading], i: Int, before: Reading, after: Reading) {
  require are_sound(good) and good.has(before) and good.has(after) and 0 <= i < sorted.size
  require is_ordering_of(sorted, good + [sorted[i]])
    and sorted[..i] + sorted[i + 1..] == ordered(good)
  require before.counter == sorted[i].counter and sorted[i].counter == after.counter
  require before.at <= sorted[i].at < after.at and sorted[i].shown < before.shown
  require every reading in good { not (before.at < reading.at < after.at) }

  claim 1 <= i < sorted.size - 1 and sorted[i - 1] == before and sorted[i + 1] == after

  rest = ordered(good)
  if sorted.find(before) is some(b) and sorted.find(after) is some(a) {
    prove b < i < a
    prove rest[b] == before and rest[a - 1] == after
    counter_is_unbroken(good, b, a - 1)
    prove good.has(rest[a - 2]) and comes_before(rest[a - 2], after, good)
    prove rest[a - 2] == before
  }
}
