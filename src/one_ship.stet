// Cuts the fleet's forecast down to what concerns one ship. Nothing is worked out again, since a
// part's hours can come from any ship.
import ./counters { CounterInDoubt }
import ./forecast { Forecast, Job, Records, Swap, is_affected, is_named }
import ./swaps { EngineId }
import ./units { Seconds, Time }

spec fn is_swapped_on(ship: Text, changes: [Swap], serial: Text) -> Bool {
  any swap in changes {
    swap.engine.ship == ship and (swap.removed == serial or swap.fitted == serial)
  }
}

// The engine is the ship's, or one of the parts is now fitted there.
spec fn is_about(ship: Text, jobs: [Job], id: EngineId, serials: Set<Text>) -> Bool {
  id.ship == ship or any job in jobs {
    job.engine.ship == ship and serials.has(job.outlook.part.serial)
  }
}

fn serials_swapped_on(ship: Text, changes: [Swap]) -> Set<Text> {
  claim every serial: Text { result.has(serial) == is_swapped_on(ship, changes, serial) }

  var serials = Set<Text>()
  for swap in changes {
    if swap.engine.ship != ship { continue }
    if swap.removed is some(serial) { serials.add(serial) }
    if swap.fitted is some(serial) { serials.add(serial) }
  }

  serials
}

// What's said of another ship's engine concerns this one too, if it's about a part that's aboard.
fn concerns(ship: Text, aboard: Set<Text>, id: EngineId, serials: Set<Text>) -> Bool {
  id.ship == ship or serials.has_any(aboard)
}

pub fn narrow(fleet: Forecast, changes: [Swap], ship: Text) -> Forecast {
  claim result.now == fleet.now and result.stored.is_empty()
  claim result.jobs == fleet.jobs.filter(job => job.engine.ship == ship)
  claim result.problems == fleet.problems.filter(problem => is_swapped_on(ship, changes, problem.0))
  claim result.workshops == fleet.workshops.filter(workshop => workshop.ship == ship)
  claim result.to_check == fleet.to_check.filter(listed => listed.0.ship == ship)
  claim every key, serials in fleet.in_doubt {
    result.in_doubt.has(key) == is_about(ship, fleet.jobs, key.0, serials)
  }

  claim every id, serials in fleet.unknown_engines {
    result.unknown_engines.has(id) == is_about(ship, fleet.jobs, id, serials)
  }

  claim result.is_within(fleet)

  jobs = fleet.jobs.filter(job => job.engine.ship == ship)
  aboard = Set.of(jobs.map(job => job.outlook.part.serial))
  maybe_aboard = serials_swapped_on(ship, changes)
  Forecast {
    now: fleet.now,
    jobs,
    stored: [],
    problems: fleet.problems.filter(((serial, _)) => maybe_aboard.has(serial)),
    in_doubt: fleet.in_doubt.filter(((id, _), serials) => concerns(ship, aboard, id, serials)),
    workshops: fleet.workshops.filter(workshop => workshop.ship == ship),
    to_check: fleet.to_check.filter(((id, _)) => id.ship == ship),
    unknown_engines: fleet.unknown_engines.filter(
      (id, serials) => concerns(ship, aboard, id, serials)
    ),
  }
}

// ## The rules in NOTES.md, as they apply to one ship

// The fleet lists that ship, so its report can be asked for.
pub proof fn each_job_has_one_ship(
  records: Records,
  now: Time,
  margin: Seconds,
  job: Job,
  name: Text,
) {
  claim if forecast.make(records, now, margin) returns fleet {
    if fleet.jobs.has(job) {
      (any ship in records.ships { ship.name == job.engine.ship })
        and narrow(fleet, records.swaps, name).jobs.has(job) == (name == job.engine.ship)
    }
  }

  forecast.no_job_is_made_up(records, now, margin, job)
}

// A part's ship is told that its hours are in doubt, whichever ship the counter is on.
pub proof fn no_doubt_is_left_behind(
  records: Records,
  now: Time,
  margin: Seconds,
  job: Job,
  id: EngineId,
  counter: CounterInDoubt,
) {
  require is_affected(job.outlook.part, id, counter, records, now)

  claim if forecast.make(records, now, margin) returns fleet {
    if fleet.jobs.has(job) {
      own = narrow(fleet, records.swaps, job.engine.ship)
      is_named(own.in_doubt, id, counter, job.outlook.part.serial) and own.has_flags()
    }
  }

  forecast.no_job_is_made_up(records, now, margin, job)
  if records.parts.has(job.outlook.part) {
    forecast.no_doubt_goes_unflagged(records, now, margin, job.outlook.part, id, counter)
  }
}
