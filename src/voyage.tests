import ./units { hour }

// From one day to another. It's now day 0.
fn call(arrives: Int, departs: Int) -> Call {
  Call { port: "Hull", stay: Period { start: arrives * day, end: departs * day }, services: [] }
}

fn days_to_run(hours: Int, calls: [Call], at_sea: Int, in_port: Int) -> F64? {
  duty = Duty { at_sea: at_sea * hour, in_port: in_port * hour }
  schedule(calls, duty, 0).time_to_run(hours * hour).map(wait => F64(wait) / F64(day))
}

test "a main engine rests in port" {
  calls = [call(10, 12), call(2, 5)]
  expect days_to_run(12, calls, 24, 0) == 0.5
  expect days_to_run(48, calls, 24, 0) == 2.0
  expect days_to_run(60, calls, 24, 0) == 5.5
  expect days_to_run(8 * 24, calls, 24, 0) == 13.0
}

test "a harbor generator runs in port, and is assumed to after the plan ends" {
  expect days_to_run(6, [call(2, 5)], 0, 12) == 2.5
  expect days_to_run(48, [call(2, 5)], 0, 12) == 6.0
}

test "calls that are over, under way or overlapping count only their time from now" {
  expect days_to_run(24, [call(-9, -8), call(-1, 3), call(1, 2), call(2, 4)], 24, 0) == 5.0
}

test "an engine that's laid up never gets there" {
  expect days_to_run(1, [call(2, 5)], 0, 0) is none
}

test "the time is rounded down, and the longest wait fits" {
  expect Schedule { legs: [], afterward: 7 }.time_to_run(1) == 12_342
  most = 1_000_000_000 * hour
  expect Schedule { legs: [], afterward: 1 }.time_to_run(most) == most * day
}

type Day = Int where -3 <= it <= 12
type Count = Int where 0 <= it <= 4

test "a schedule agrees with going through the plan a day at a time" (
  stays: List<(Day, Count)>,
  at_sea: Count,
  in_port: Count,
  extra: Day,
) {
  hours = extra + 4
  var left = hours, expected: Int? = none
  for today in 0..100 {
    is_in_port = stays.any(((start, length)) => start <= today < start + length)
    is_planned = stays.any(((start, length)) => today < start + length)
    rate = if is_in_port { in_port } else if is_planned { at_sea } else { max(at_sea, in_port) }
    if rate >= left {
      expected = today * day + left * day / rate
      break
    }

    left -= rate
  }

  calls = stays.map(((start, length)) => call(start, start + length))
  duty = Duty { at_sea: at_sea * hour, in_port: in_port * hour }
  expect schedule(calls, duty, 0).time_to_run(hours * hour) == expected
}
