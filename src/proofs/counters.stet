// Lemmas for the claims about readings.
part of counters

proof fn has_one_ordering(sorted: [Reading], readings: [Reading]) {
  require is_ordering_of(sorted, readings)

  claim sorted == ordered(readings)

  same_members_sorted(sorted, ordered(readings), (a, b) => comes_before(a, b, readings))
}

proof fn dedup_gives_ordering(sorted: [Reading], readings: [Reading]) {
  require every reading in readings { sorted.has(reading) }
  require every reading in sorted { readings.has(reading) }
  require every j in 0..sorted.size {
    every i in 0..j { not comes_before(sorted[j], sorted[i], readings) }
  }

  claim is_ordering_of(sorted.deduped(), readings)

  once = sorted.deduped()
  prove every j in 0..once.size {
    every i in 0..j { not comes_before(once[j], once[i], readings) }
  }

  prove every j in 1..once.size { comes_before(once[j - 1], once[j], readings) }
  prove every j in 0..once.size {
    every i in 0..j { comes_before(once[i], once[j], readings) }
  }
}
