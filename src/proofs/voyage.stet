// Shows that a schedule's legs have the rates that the voyage plan gives.
part of voyage

// The legs take from `start` to `end`, and each has the right rate throughout.
spec fn follows_plan(legs: [Leg], calls: [Call], duty: Duty, start: Int, end: Int) -> Bool {
  leg = legs.last() else return start == end
  (every second in end - leg.length..end { rate_at(calls, duty, second) == leg.rate })
    and follows_plan(legs[..legs.size - 1], calls, duty, start, end - leg.length)
}

proof fn plan_is_followed(legs: [Leg], calls: [Call], duty: Duty, start: Int, end: Int, wait: Int) {
  require follows_plan(legs, calls, duty, start, end) and wait >= 0
  require every call in calls { call.stay.end <= end }

  claim planned(legs, max(duty.at_sea, duty.in_port), wait)
    == running_between(calls, duty, start, start + wait)
  decreases wait

  if wait > 0 {
    plan_is_followed(legs, calls, duty, start, end, wait - 1)
    next_second_has_its_rate(
      legs,
      calls,
      duty,
      start,
      end,
      max(duty.at_sea, duty.in_port),
      wait - 1,
    )
  }
}

proof fn next_second_has_its_rate(
  legs: [Leg],
  calls: [Call],
  duty: Duty,
  start: Int,
  end: Int,
  afterward: Int,
  wait: Int,
) {
  require follows_plan(legs, calls, duty, start, end) and wait >= 0

  claim planned(legs, afterward, wait + 1) - planned(legs, afterward, wait)
    == if start + wait < end { rate_at(calls, duty, start + wait) } else { afterward }
  decreases legs.size

  if legs.first() is some(leg) {
    first_leg_follows_plan(legs, calls, duty, start, end)
    if wait >= leg.length {
      next_second_has_its_rate(
        legs[1..],
        calls,
        duty,
        start + leg.length,
        end,
        afterward,
        wait - leg.length,
      )
    }
  }
}

proof fn first_leg_follows_plan(legs: [Leg], calls: [Call], duty: Duty, start: Int, end: Int) {
  require follows_plan(legs, calls, duty, start, end) and legs.size > 0

  claim start + legs[0].length <= end
    and follows_plan(legs[1..], calls, duty, start + legs[0].length, end)
  claim every second in start..start + legs[0].length {
    rate_at(calls, duty, second) == legs[0].rate
  }

  if legs.size > 1 {
    first_leg_follows_plan(
      legs[..legs.size - 1],
      calls,
      duty,
      start,
      end - legs[legs.size - 1].length,
    )
  }
}
