// Cuts the fleet's forecast down to what concerns one ship. Nothing is worked out again, since a
// part's hours can come from any ship.
import ./forecast { Forecast, Swap }
import ./swaps { EngineId }

fn serials_swapped_on(ship: Text, changes: [Swap]) -> Set<Text> {
  var serials = Set<Text>()
  for swap in changes {
    if swap.engine.ship != ship { continue }
    if swap.removed is some(serial) { serials.add(serial) }
    if swap.fitted is some(serial) { serials.add(serial) }
  }

  serials
}

// What's said of another ship's engine concerns this one too, if it's about a part that's aboard.
fn concerns(ship: Text, aboard: Set<Text>, id: EngineId, serials: Set<Text>) -> Bool {
  id.ship == ship or serials.has_any(aboard)
}

pub fn narrow(fleet: Forecast, changes: [Swap], ship: Text) -> Forecast {
  jobs = fleet.jobs.filter(job => job.engine.ship == ship)
  aboard = Set.of(jobs.map(job => job.outlook.part.serial))
  maybe_aboard = serials_swapped_on(ship, changes)
  Forecast {
    now: fleet.now,
    jobs,
    stored: [],
    problems: fleet.problems.filter(((serial, _)) => maybe_aboard.has(serial)),
    in_doubt: fleet.in_doubt.filter(((id, _), serials) => concerns(ship, aboard, id, serials)),
    workshops: fleet.workshops.filter(workshop => workshop.ship == ship),
    doubts: fleet.doubts.filter(((id, _)) => id.ship == ship),
    unknown_engines: fleet.unknown_engines.filter(
      (id, serials) => concerns(ship, aboard, id, serials)
    ),
  }
}
