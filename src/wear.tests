fn periods(pairs: [(Time, Time)]) -> List<Period> {
  pairs.map(((start, end)) => Period { start, end })
}

// The engine ran for 30 of the first 100 seconds, and for 80 of the next 100.
const two_spans: List<Span> = [
  Span { start: 0, end: 100, most_run: 30 },
  Span { start: 100, end: 200, most_run: 80 },
]

test "a part that's fitted throughout gains what the counter gained" {
  expect highest_possible(two_spans, periods([(0, 200)])) == 110
}

test "a part gains nothing while it's out" {
  expect highest_possible(two_spans, []) == 0
  expect highest_possible(two_spans, periods([(0, 100)])) == 30
}

test "both parts in a swap between readings get the higher possible age" {
  expect highest_possible(two_spans, periods([(0, 10)])) == 10
  expect highest_possible(two_spans, periods([(10, 100)])) == 30
}

test "two stays between the same readings don't count the same hours twice" {
  expect highest_possible(two_spans, periods([(0, 40), (50, 100)])) == 30
}

// Bit t of `mask` says whether something holds during second t.
fn count_in(mask: Int, start: Int, end: Int) -> Int {
  var count = 0
  for t in start..end { count += (mask >> t) & 1 }
  count
}

type Mask = Int where 0 <= it < 256
type Second = Int where 0 <= it <= 8

test "it's the most that any pattern of running would give" (ran: Mask, is_in: Mask, cut: Second) {
  spans = [
    Span { start: 0, end: cut, most_run: count_in(ran, 0, cut) },
    Span { start: cut, end: 8, most_run: count_in(ran, cut, 8) },
  ]
  var fitted = List<Period>(), most = 0
  for t in 0..8 {
    if count_in(is_in, t, t + 1) == 1 { fitted.push(Period { start: t, end: t + 1 }) }
  }

  for pattern in 0..256 {
    if spans.all(span => count_in(pattern, span.start, span.end) == span.most_run) {
      most = max(most, count_in(pattern & is_in, 0, 8))
    }
  }

  expect highest_possible(spans, fitted) == most
}
