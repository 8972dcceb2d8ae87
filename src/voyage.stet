// Forecasts an engine's running from its ship's voyage plan.
import ./units { Period, Seconds, Time, day }

// `services` has the kinds of part that can be overhauled during this call.
pub data Call { port: Text, stay: Period, services: List<Text> }

// The seconds of running in each day.
pub type Rate = Int where 0 <= it <= day

pub data Duty { at_sea: Rate, in_port: Rate }

// A stretch of time over which an engine runs at an even rate.
pub data Leg { length: Seconds, rate: Rate }

// The legs follow one another from now. `afterward` is the rate once they're over.
pub data Schedule { legs: List<Leg>, afterward: Rate }

// The calls may come in any order, and may overlap. Nothing says where the ship will be after the
// last, so the engine is then given the higher of its two rates.
pub fn schedule(calls: [Call], duty: Duty, now: Time) -> Schedule {
  var legs = List<Leg>(), reached = now
  for stay in calls.map(call => call.stay).sorted_by(stay => stay.start) {
    if stay.end <= reached { continue }
    arrival = max(stay.start, reached)
    legs.push(Leg { length: arrival - reached, rate: duty.at_sea })
    legs.push(Leg { length: stay.end - arrival, rate: duty.in_port })
    reached = stay.end
  }

  Schedule { legs, afterward: max(duty.at_sea, duty.in_port) }
}

// How long from now until the engine has run for `running`, rounded down, or none if it never will.
pub fn Schedule.time_to_run(self, running: Seconds) -> Int? {
  require running > 0

  // `left` is scaled by the length of a day, so that only the last step has to round.
  var left = running * day, waited = 0
  for leg in @legs {
    if leg.length * leg.rate >= left { return waited + left / leg.rate }
    left -= leg.length * leg.rate
    waited += leg.length
  }

  if @afterward == 0 { none } else { waited + left / @afterward }
}
