// Puts the two servers' records together into a forecast for every part.
import ./counters { Doubt, History, Reading }
import ./parts { Due, Part }
import ./ports { Placement }
import ./swaps { Conflict, EngineId, Move, Whereabouts }
import ./units { Seconds, Time }
import ./voyage { Call, Duty, Schedule }
import ./wear

pub data Engine { name: Text, duty: Duty, readings: List<Reading> }
pub data Ship { name: Text, engines: List<Engine>, calls: List<Call> }

// `removed` and `fitted` are serial numbers.
pub data Swap { at: Time, engine: EngineId, removed: Text?, fitted: Text? }

// No two ships, engines of one ship, or parts have the same name.
pub data Records { ships: List<Ship>, parts: List<Part>, swaps: List<Swap> }

// `age` is the highest possible running time since the last overhaul.
pub data Outlook { part: Part, age: Seconds, due: Due? }

// The next overhaul of a part that's fitted. `last_read` is the engine's last usable reading.
pub data Job { outlook: Outlook, engine: EngineId, last_read: Time?, placement: Placement }

// Why a part can't be forecast.
pub type Problem =
  | conflict(Conflict)
  | overhauled_in_future(Time)
  | in_unknown_engine(EngineId)
  | not_listed(EngineId)  // It's fitted there, but the list of parts doesn't have it.

// Each part is in just one of `jobs`, `stored` and `problems`.
pub data Forecast {
  now: Time,
  jobs: List<Job> = [],
  stored: List<Outlook> = [],
  problems: List<(Text, Problem)> = [],
  doubts: List<(EngineId, Doubt)> = [],
  unknown_engines: Set<EngineId> = Set(),  // Parts have been in these, and they have no readings.
}

// All that's known of one engine's past and future.
data Tracked { history: History, schedule: Schedule, calls: List<Call> }

const in_storage = Schedule { legs: [], afterward: 0 }

fn moves_by_serial(records: [Swap]) -> Map<Text, List<Move>> {
  var moves = Map<Text, List<Move>>()
  for swap in records {
    if swap.removed is some(serial) {
      moves.get_or_insert(serial, [])
        .push(Move { at: swap.at, engine: swap.engine, is_fitting: false })
    }

    if swap.fitted is some(serial) {
      moves.get_or_insert(serial, [])
        .push(Move { at: swap.at, engine: swap.engine, is_fitting: true })
    }
  }

  moves
}

fn age_of(found: Whereabouts, engines: Map<EngineId, Tracked>, now: Time) -> Seconds {
  var age = 0
  for id, fitted in found.fitted {
    age += match engines.get(id) {
      some(engine) => wear.highest_possible(engine.history.spans, fitted)
      none => wear.highest_possible(counters.rebuild([], now).spans, fitted)
    }
  }

  age
}

fn Forecast.add_part(
  edit self,
  part: Part,
  moves: [Move],
  engines: Map<EngineId, Tracked>,
  margin: Seconds,
) {
  if part.overhauled > @now { fail Problem.overhauled_in_future(part.overhauled) }
  found = swaps.follow(moves, part.overhauled, @now) catch e { fail Problem.conflict(e) }
  age = age_of(found, engines, @now)

  if found.now_in is some(id) {
    engine = engines.get(id) else fail Problem.in_unknown_engine(id)
    outlook = Outlook { part, age, due: part.due(age, engine.schedule, @now) }
    placement: Placement = match outlook.due {
      some(due) => ports.place(engine.calls, part.work, due.at, @now, margin)
      none => :after_plan
    }

    @jobs.push(Job { outlook, engine: id, last_read: engine.history.last_read, placement })
  } else {
    @stored.push(Outlook { part, age, due: part.due(age, in_storage, @now) })
  }

  for id, _ in found.fitted {
    if not engines.has(id) { @unknown_engines.add(id) }
  }
}

// `margin` is how long after the end of a voyage plan a job still has to be placed.
pub fn make(records: Records, now: Time, margin: Seconds) -> Forecast {
  var forecast = Forecast { now }, engines = Map<EngineId, Tracked>()
  for ship in records.ships {
    for engine in ship.engines {
      id = EngineId { ship: ship.name, engine: engine.name }
      history = counters.rebuild(engine.readings, now)
      for doubt in history.doubts { forecast.doubts.push((id, doubt)) }
      schedule = voyage.schedule(ship.calls, engine.duty, now)
      engines[id] = Tracked { history, schedule, calls: ship.calls }
    }
  }

  var unclaimed = moves_by_serial(records.swaps)
  for part in records.parts {
    moves = unclaimed.swap_remove(part.serial) else []
    forecast.add_part(part, moves, engines, margin) catch problem {
      forecast.problems.push((part.serial, problem))
    }
  }

  // A serial that's unlisted and was last taken out belongs to a part that has been scrapped.
  for serial, moves in unclaimed {
    move = swaps.in_order(moves).last() else continue
    if move.is_fitting {
      forecast.problems.push((serial, :not_listed(move.engine)))
    } else if move.at > now {
      forecast.problems.push((serial, :conflict(:in_future(move))))
    }
  }

  forecast
}

// Whether an engineer has to step in, because a job has no port or a part has no forecast.
pub fn Forecast.has_flags(self) -> Bool {
  not @problems.is_empty() or @jobs.any(job => job.placement is :no_port(_))
}
