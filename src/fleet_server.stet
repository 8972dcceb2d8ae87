// The fleet server, which has the ships, their counter readings and their voyage plans.
import error
import json { Json }
import settings
import tasks
import web
import ./api { Hours, are_distinct, seconds_of }
import ./counters { Reading }
import ./forecast { Engine, Ship }
import ./units { Period, time_of }
import ./voyage { Call, Duty }

pub type FleetServer { client: web.Client }

pub fn from_settings() -> FleetServer {
  url = settings.url("FLEET_URL") else fail error.bad_request("FLEET_URL isn't set")
  auth = if settings.has("FLEET_TOKEN") { web.bearer_from_env("FLEET_TOKEN", url) } else { none }
  FleetServer { client: api.client(url, auth) }
}

type HoursPerDay = Hours where it <= 24

data EngineJson is Json {
  name: Text,
  hours_per_day_at_sea: HoursPerDay?,
  hours_per_day_in_port: HoursPerDay?,
}

data ShipJson is Json { name: Text, engines: List<EngineJson> }
  where are_distinct(engines.map(engine => engine.name)), "two engines have the same name"

data FleetJson is Json { ships: List<ShipJson> }
  where are_distinct(ships.map(ship => ship.name)), "two ships have the same name"

data ReadingJson is Json { at: Moment, counter: Text, hours: Hours }
data ReadingsJson is Json { readings: List<ReadingJson> }

data CallJson is Json {
  port: Text,
  arrives: Moment,
  departs: Moment,
  services: List<Text>,
  workshop_hours: Hours?,
} where arrives <= departs, "the ship departs before it arrives"

data VoyageJson is Json { calls: List<CallJson> }

fn FleetServer.engine(self, ship: Str, engine: EngineJson) -> Engine {
  sent = api.get<ReadingsJson>(@client, "/ships/{ship}/engines/{engine.name}/readings") catch e {
    fail error.with_context(e, "the readings of {ship}/{engine.name}")
  }

  Engine {
    name: engine.name,
    duty: Duty {
      at_sea: seconds_of(engine.hours_per_day_at_sea else 24),
      in_port: seconds_of(engine.hours_per_day_in_port else 24),
    },
    readings: sent.readings.map(reading => Reading {
      at: time_of(reading.at),
      counter: reading.counter,
      shown: seconds_of(reading.hours),
    }),
  }
}

// Nothing would say how many hours the two offer together. Calls that take no time can be copies
// without overlapping.
fn clash(call: Call, other: Call) -> Bool {
  is_limited = call.workshop_limit is not none or other.workshop_limit is not none
  overlap = call.stay.start < other.stay.end and other.stay.start < call.stay.end
  is_limited and call.port == other.port and (overlap or call.stay == other.stay)
}

spec fn has_no_clash(calls: [Call]) -> Bool {
  every j in 0..calls.size {
    every i in 0..j { not clash(calls[i], calls[j]) }
  }
}

// Of several such ports it's the first by name, so that the server's order makes no difference.
fn port_with_clash(calls: [Call]) -> Text? {
  claim (result is none) == has_no_clash(calls)

  sorted = calls.sorted_by(call => (call.port[..], call.stay.start, call.stay.end))

  // A port's first clash is always with the earlier call that departs last.
  var last_out = 0
  for i in 1..sorted.size {
    invariant 0 <= last_out < i
    invariant sorted.size == 0
      or (has_no_clash(sorted[..i]) and sorted[last_out].port == sorted[i - 1].port)
    invariant every j in 0..min(i, sorted.size) {
      sorted[j].port != sorted[last_out].port
        or (sorted[j].stay.end, j) <= (sorted[last_out].stay.end, last_out)
    }

    (earlier, call) = (sorted[last_out], sorted[i])
    if clash(earlier, call) { return call.port }
    if call.port != earlier.port or call.stay.end >= earlier.stay.end { last_out = i }
  }

  none
}

spec fn are_both_open(call: Call, other: Call, second: Int) -> Bool {
  call.stay.start <= second < call.stay.end and other.stay.start <= second < other.stay.end
}

fn FleetServer.calls(self, ship: Str) -> List<Call> {
  // While a port's workshop has a limit, no other call offers a way to book work there.
  claim if succeeds {
    every i, call in result {
      every j, other in result {
        if i != j and call.port == other.port and call.workshop_limit is not none {
          every second: Int { not are_both_open(call, other, second) }
        }
      }
    }
  }

  sent = api.get<VoyageJson>(@client, "/ships/{ship}/voyage") catch e {
    fail error.with_context(e, "the voyage plan of {ship}")
  }

  calls = sent.calls.map(call => Call {
    port: call.port,
    stay: Period { start: time_of(call.arrives), end: time_of(call.departs) },
    services: call.services,
    workshop_limit: call.workshop_hours.map(hours => seconds_of(hours)),
  })

  if port_with_clash(calls) is some(port) {
    problem =
      error.other("a call at {port} with workshop hours is listed twice, or overlaps another there")
    fail error.with_context(problem, "the voyage plan of {ship}")
  }

  calls
}

// Parts move between ships, so even one ship's forecast needs the whole fleet's readings.
pub fn FleetServer.ships(self) -> List<Ship> {
  fleet = api.get<FleetJson>(@client, "/ships")
  tasks.map(fleet.ships, max_tasks: 8, ship => Ship {
    name: ship.name,
    engines: ship.engines.map(engine => @engine(ship.name, engine)),
    calls: @calls(ship.name),
  })
}
