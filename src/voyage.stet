// Forecasts an engine's running from its ship's voyage plan.
part proofs/voyage

import ./units { Period, Seconds, Time, day }

// `services` has the kinds of part that can be overhauled during this call. `workshop_limit` is
// the total work that it can still take, or none if there's no limit.
pub data Call { port: Text, stay: Period, services: List<Text>, workshop_limit: Seconds? = none }

// The seconds of running in each day.
pub type Rate = Int where 0 <= it <= day

pub data Duty { at_sea: Rate, in_port: Rate }

// A stretch of time over which an engine runs at an even rate.
pub data Leg { length: Seconds, rate: Rate }

// The legs follow one another from now. `afterward` is the rate once they're over.
pub data Schedule { legs: List<Leg>, afterward: Rate }

// Nothing says where the ship will be after its last call, so the engine is then given the higher
// of its two rates.
pub spec fn rate_at(calls: [Call], duty: Duty, second: Int) -> Int {
  if any call in calls { call.stay.start <= second < call.stay.end } { return duty.in_port }
  if any call in calls { second < call.stay.end } {
    duty.at_sea
  } else {
    max(duty.at_sea, duty.in_port)
  }
}

// The running that the plan has from `start` to `end`, times the length of a day.
pub spec fn running_between(calls: [Call], duty: Duty, start: Int, end: Int) -> Int {
  decreases max(end - start, 0)

  if end <= start { return 0 }
  running_between(calls, duty, start, end - 1) + rate_at(calls, duty, end - 1)
}

// The calls may come in any order, and may overlap.
pub fn schedule(calls: [Call], duty: Duty, now: Time) -> Schedule {
  claim every wait: Int {
    wait < 0
      or planned(result.legs, result.afterward, wait)
        == running_between(calls, duty, now, now + wait)
  }

  var legs = List<Leg>(), reached = now
  stays = calls.map(call => call.stay).sorted_by(stay => stay.start)

  for i, stay in stays {
    // The legs so far have the plan's rates up to `reached`.
    invariant now <= reached and follows_plan(legs, calls, duty, now, reached)
    invariant every j in 0..i { stays[j].end <= reached }

    if stay.end <= reached { continue }
    arrival = max(stay.start, reached)
    legs.push(Leg { length: arrival - reached, rate: duty.at_sea })
    legs.push(Leg { length: stay.end - arrival, rate: duty.in_port })
    reached = stay.end
  }

  prove every wait: Int {
    wait < 0
      or planned(legs, max(duty.at_sea, duty.in_port), wait)
        == running_between(calls, duty, now, now + wait)
  } by {
    if wait >= 0 { plan_is_followed(legs, calls, duty, now, reached, wait) }
  }

  Schedule { legs, afterward: max(duty.at_sea, duty.in_port) }
}

// The running that's planned for the next `wait` seconds, times the length of a day.
pub spec fn planned(legs: [Leg], afterward: Int, wait: Int) -> Int {
  claim if afterward >= 0 and wait >= 0 { result >= 0 }

  leg = legs.first() else return wait * afterward
  if wait <= leg.length { return wait * leg.rate }
  leg.length * leg.rate + planned(legs[1..], afterward, wait - leg.length)
}

// How long from now until the engine has run for `running`, rounded down, or none if it never will.
pub fn Schedule.time_to_run(self, running: Seconds) -> Int? {
  require running > 0

  // It doesn't get there any sooner, and it's there within the next second.
  claim every wait: Int {
    if 0 <= wait and (result is none or wait < (result else 0)) {
      planned(@legs, @afterward, wait) < running * day
    }
  }

  claim if result is some(wait) {
    0 <= wait < Int.max_value() and planned(@legs, @afterward, wait + 1) >= running * day
  }

  // `left` is scaled by the length of a day, so that only the last step has to round.
  var left = running * day, waited: Seconds = 0
  for at, leg in @legs {
    invariant left > 0
    invariant every wait: Int {
      if 0 <= wait < waited { planned(@legs, @afterward, wait) < running * day }
    }

    invariant every wait: Int {
      if wait >= waited {
        planned(@legs, @afterward, wait)
          == running * day - left + planned(@legs[at..], @afterward, wait - waited)
      }
    }

    if leg.length * leg.rate >= left { return waited + left / leg.rate }

    left -= leg.length * leg.rate
    waited += leg.length
  }

  if @afterward == 0 { none } else { waited + left / @afterward }
}
