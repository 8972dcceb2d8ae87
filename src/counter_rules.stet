// Which readings are used, and what they measure. This is for the claims, and is never run.
part of counters

// When a counter was first and last read.
pub spec fn service(readings: [Reading], counter: Text) -> (Time, Time)? {
  opaque

  claim (result is none) == every reading in readings { reading.counter != counter }
  claim if result is some((first, last)) {
    (every reading in readings { reading.counter != counter or first <= reading.at <= last })
      and (any reading in readings { reading.counter == counter and reading.at == first })
      and (any reading in readings { reading.counter == counter and reading.at == last })
  }

  reading = readings.last() else return none
  earlier = service(readings[..readings.size - 1], counter)
  if reading.counter != counter { return earlier }
  (first, last) = earlier else (reading.at, reading.at)
  (min(first, reading.at), max(last, reading.at))
}

pub spec fn comes_before(first: Reading, second: Reading, readings: [Reading]) -> Bool {
  a = service(readings, first.counter) else (0, 0)
  b = service(readings, second.counter) else (0, 0)
  (first.at, a.0, a.1, first.counter[..], -first.shown)
    < (second.at, b.0, b.1, second.counter[..], -second.shown)
}

// `sorted` has each of the readings once, in order.
pub spec fn is_ordering_of(sorted: [Reading], readings: [Reading]) -> Bool {
  (every reading in readings { sorted.has(reading) })
    and (every reading in sorted { readings.has(reading) })
    and every j in 0..sorted.size {
      every i in 0..j { comes_before(sorted[i], sorted[j], readings) }
    }
}

pub spec fn ordered(readings: [Reading]) -> [Reading] {
  opaque

  claim is_ordering_of(result, readings)

  sorted = readings.sorted_by(reading => {
    seen = service(readings, reading.counter) else (0, 0)
    (reading.at, seen.0, seen.1, reading.counter[..], -reading.shown)
  })

  proof dedup_gives_ordering(sorted, readings)
  sorted.deduped()
}

// The rule in README.md. `previous` is the last reading that was used.
pub spec fn is_too_low(previous: Reading?, reading: Reading, next: Reading?) -> Bool {
  went_back(previous, reading)
    and previous is some(before)
    and next is some(after)
    and after.counter == reading.counter
    and after.shown >= before.shown
    and after.shown - reading.shown > after.at - reading.at
}

pub spec fn went_back(previous: Reading?, reading: Reading) -> Bool {
  previous is some(before) and before.counter == reading.counter and reading.shown < before.shown
}

pub spec fn is_too_high(previous: Reading?, reading: Reading) -> Bool {
  previous is some(before)
    and before.counter == reading.counter
    and reading.shown - before.shown > reading.at - before.at
}

// Those of the sorted readings that aren't set aside. `next` is the one that follows them all.
pub spec fn used(sorted: [Reading], next: Reading?) -> [Reading] {
  reading = sorted.last() else return []
  kept = used(sorted[..sorted.size - 1], reading)
  is_set_aside = is_too_low(kept.last(), reading, next) or is_too_high(kept.last(), reading)
  if is_set_aside { kept } else { kept + [reading] }
}

pub spec fn up_to(readings: [Reading], now: Time) -> [Reading] {
  readings.filter(reading => reading.at <= now)
}

pub spec fn relied_on(readings: [Reading], now: Time) -> [Reading] {
  used(ordered(up_to(readings, now)), none)
}

pub spec fn nonstop(start: Time, end: Time) -> Span {
  Span { start, end: max(start, end), most_run: max(end - start, 0) }
}

pub spec fn span_between(previous: Reading?, reading: Reading) -> Span {
  if previous is some(before)
      and before.counter == reading.counter
      and 0 <= reading.shown - before.shown <= reading.at - before.at {
    return Span { start: before.at, end: reading.at, most_run: reading.shown - before.shown }
  }

  nonstop(previous?.at else earliest, reading.at)
}

pub spec fn spans_up_to(kept: [Reading]) -> [Span] {
  reading = kept.last() else return []
  earlier = kept[..kept.size - 1]
  spans_up_to(earlier) + [span_between(earlier.last(), reading)]
}

// An engine's whole history.
pub spec fn measured(readings: [Reading], now: Time) -> [Span] {
  kept = relied_on(readings, now)
  spans_up_to(kept) + [nonstop(kept.last()?.at else earliest, now)]
}
