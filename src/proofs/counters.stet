// Lemmas for the claims about readings.
part of counters

// Puts some of the readings in order, one at a time.
spec fn arranged(picked: [Reading], readings: [Reading]) -> [Reading] {
  claim every reading in picked { result.has(reading) }
  claim every reading in result { picked.has(reading) }
  claim every j in 0..result.size {
    every i in 0..j { comes_before(result[i], result[j], readings) }
  }

  last = picked.last() else return []
  sorted = arranged(picked[..picked.size - 1], readings)
  if sorted.has(last) { return sorted }
  at = sorted.find_where(other => comes_before(last, other, readings)) else sorted.size
  prove every i in 0..at { comes_before(sorted[i], last, readings) }
  prove every i in at..sorted.size { comes_before(last, sorted[i], readings) }
  sorted[..at] + [last] + sorted[at..]
}

proof fn has_one_ordering(sorted: [Reading], readings: [Reading]) {
  require is_ordering_of(sorted, readings)

  claim sorted == ordered(readings)

  same_members_sorted(sorted, ordered(readings), (a, b) => comes_before(a, b, readings))
}

proof fn dedup_gives_ordering(sorted: [Reading], readings: [Reading]) {
  require every reading in readings { sorted.has(reading) }
  require every reading in sorted { readings.has(reading) }
  require every j in 0..sorted.size {
    every i in 0..j { not comes_before(sorted[j], sorted[i], readings) }
  }

  claim is_ordering_of(sorted.deduped(), readings)

  once = sorted.deduped()
  prove every j in 0..once.size {
    every i in 0..j { not comes_before(once[j], once[i], readings) }
  }

  prove every j in 1..once.size { comes_before(once[j - 1], once[j], readings) }
  prove every j in 0..once.size {
    every i in 0..j { comes_before(once[i], once[j], readings) }
  }
}

proof fn skipping_changes_nothing(sorted: [Reading], all: [Reading], i: Int, count: Int) {
  require is_lone_slip_at(i, sorted, all) and i < count <= sorted.size

  claim used(sorted[..count], sorted.get(count))
    == used(sorted[..i] + sorted[i + 1..count], sorted.get(count))
  decreases count

  prove sorted[..count][..count - 1] == sorted[..count - 1]

  if count == i + 1 {
    prove sorted[..i][..i - 1] == sorted[..i - 1]
    prove used(sorted[..i], sorted[i]) == used(sorted[..i], sorted.get(count))
    prove sorted[..i] + sorted[i + 1..count] == sorted[..i]
  } else {
    skipping_changes_nothing(sorted, all, i, count - 1)
    shorter = sorted[..i] + sorted[i + 1..count]
    prove shorter[..shorter.size - 1] == sorted[..i] + sorted[i + 1..count - 1]
    prove shorter.last() == sorted[count - 1]
  }
}

proof fn rest_keep_their_order(sorted: [Reading], i: Int, all: [Reading], rest: [Reading]) {
  require is_ordering_of(sorted, all) and 0 <= i < sorted.size
  require every reading in rest { all.has(reading) and reading != sorted[i] }
  require every reading in all { reading == sorted[i] or rest.has(reading) }
  require any other in rest {
    other.counter == sorted[i].counter and other.at <= sorted[i].at
  }

  require settles_no_tie(sorted[i], all)

  claim sorted[..i] + sorted[i + 1..] == ordered(rest)

  slip = sorted[i]
  shorter = sorted[..i] + sorted[i + 1..]
  prove every a in rest { service(rest, a.counter)?.0 == service(all, a.counter)?.0 }
  prove every a in rest {
    a.counter == slip.counter or service(rest, a.counter) == service(all, a.counter)
  }

  prove if any other in rest { other.counter == slip.counter and other.at >= slip.at } {
    service(rest, slip.counter) == service(all, slip.counter)
  }

  prove every a in rest {
    every b in rest { comes_before(a, b, rest) == comes_before(a, b, all) }
  }

  prove every j in 0..sorted.size { j == i or sorted[j] != slip }
  prove every reading in shorter { rest.has(reading) }
  prove every reading in rest { shorter.has(reading) }
  prove every k in 0..shorter.size {
    every j in 0..k { comes_before(shorter[j], shorter[k], all) }
  }

  has_one_ordering(shorter, rest)
}
