// What the forecast has to say, given the servers' records. This is for the claims, and is never
// run.
part of forecast

// ## Reading the records

pub spec fn moves_of(records: [Swap], serial: Text) -> [Move] {
  claim every move: Move {
    result.has(move) == any swap in records { is_side_of(move, swap, serial) }
  }

  swap = records.last() else return []
  removal = Move { at: swap.at, engine: swap.engine, is_fitting: false }
  moves_of(records[..records.size - 1], serial)
    + (if swap.removed == serial { [removal] } else { [] })
    + (if swap.fitted == serial { [Move { ..removal, is_fitting: true }] } else { [] })
}

pub spec fn is_side_of(move: Move, swap: Swap, serial: Text) -> Bool {
  move.at == swap.at
    and move.engine == swap.engine
    and (if move.is_fitting { swap.fitted } else { swap.removed }) == serial
}

// Each engine that the moves name, once.
pub spec fn engines_of(moves: [Move]) -> [EngineId] {
  claim every move in moves { result.has(move.engine) }
  claim every id in result {
    any move in moves { move.engine == id }
  }

  claim every j in 0..result.size {
    every i in 0..j { result[i] != result[j] }
  }

  move = moves.last() else return []
  earlier = engines_of(moves[..moves.size - 1])
  if earlier.has(move.engine) { earlier } else { earlier + [move.engine] }
}

// An engine and its ship's calls, or none if the fleet doesn't list it.
pub spec fn look_up(ships: [Ship], id: EngineId) -> (Engine, List<Call>)? {
  claim if result is some((_, calls)) { calls.size <= Size.max_items() }
  claim result is none or any listed in ships { listed.name == id.ship }

  ship = ships.last() else return none
  look_up_on(ship, ship.engines.size, id) else look_up(ships[..ships.size - 1], id)
}

pub spec fn look_up_on(ship: Ship, count: Int, id: EngineId) -> (Engine, List<Call>)? {
  claim if result is some((_, calls)) { calls.size <= Size.max_items() }
  claim result is none or ship.name == id.ship
  decreases max(count, 0)

  engine = ship.engines.get(count - 1) else return none
  if ship.name == id.ship and engine.name == id.engine { return (engine, ship.calls) }
  look_up_on(ship, count - 1, id)
}

pub spec fn readings_of(ships: [Ship], id: EngineId) -> [Reading] {
  if look_up(ships, id) is some((engine, _)) { engine.readings } else { [] }
}

pub spec fn calls_of(ships: [Ship], id: EngineId) -> [Call] {
  if look_up(ships, id) is some((_, calls)) { calls } else { [] }
}

// ## Where a part belongs

pub type Standing = fitted | stored | flagged

pub spec fn standing(part: Part, records: Records, now: Time) -> Standing {
  opaque

  moves = moves_of(records.swaps, part.serial)
  if part.overhauled > now or is_mislaid(moves, now) { return :flagged }
  if any move in moves { is_impossible(move, moves, part.overhauled, now) } { return :flagged }
  if any move in moves {
    is_in(moves, move.engine, now) and look_up(records.ships, move.engine) is none
  } {
    return :flagged
  }

  if any move in moves { is_in(moves, move.engine, now) } { :fitted } else { :stored }
}

pub spec fn may_be_fitted(moves: [Move], now: Time) -> Bool {
  not was_taken_out(moves) or any move in moves { move.at > now }
}

pub spec fn is_unaccounted_for(serial: Text, records: Records, now: Time) -> Bool {
  not records.parts.any(part => part.serial == serial)
    and may_be_fitted(moves_of(records.swaps, serial), now)
}

pub spec fn times_flagged(problems: [(Text, Problem)], serial: Text) -> Int {
  problems.count(problem => problem.0 == serial)
}

// ## What's said of it

// A period for each second from `start` to `end` that the part spent in the engine.
pub spec fn stays(moves: [Move], id: EngineId, start: Time, end: Time) -> [Period] {
  claim every second: Time {
    times_covered(result, second)
      == if start <= second < end and is_in(moves, id, second) { 1 } else { 0 }
  }

  decreases max(end - start, 0)

  if end <= start { return [] }
  earlier = stays(moves, id, start, end - 1)
  if is_in(moves, id, end - 1) { earlier + [Period { start: end - 1, end }] } else { earlier }
}

pub spec fn hours_in(id: EngineId, part: Part, records: Records, now: Time) -> Int {
  opaque

  fitted = stays(moves_of(records.swaps, part.serial), id, part.overhauled, now)
  wear.allowance(measured(readings_of(records.ships, id), now), fitted)
}

pub spec fn highest_age(part: Part, records: Records, now: Time) -> Int {
  opaque

  engines_of(moves_of(records.swaps, part.serial)).sum(id => hours_in(id, part, records, now))
}

// The counter is in doubt, and the part, which can be forecast, has spent some time in the engine
// since its overhaul, between the counter's first reading and the one in doubt.
pub spec fn is_affected(
  part: Part,
  id: EngineId,
  counter: CounterInDoubt,
  records: Records,
  now: Time,
) -> Bool {
  opaque

  is_in_doubt(counter, readings_of(records.ships, id), now)
    and standing(part, records, now) is not :flagged
    and any second in max(part.overhauled, counter.first_read)..counter.reading.at {
      is_in(moves_of(records.swaps, part.serial), id, second)
    }
}

pub spec fn is_named(
  in_doubt: HoursInDoubt,
  id: EngineId,
  counter: CounterInDoubt,
  serial: Text,
) -> Bool {
  in_doubt.get((id, counter)) is some(serials) and serials.has(serial)
}

// Just those of the parts that a counter affects are named under it, and it's only there if any
// are.
pub spec fn names_the_affected(
  in_doubt: HoursInDoubt,
  among: [Part],
  records: Records,
  now: Time,
) -> Bool {
  has_no_empty_row(in_doubt) and every id: EngineId, counter: CounterInDoubt, serial: Text {
    is_named(in_doubt, id, counter, serial) == any part in among {
      part.serial == serial and is_affected(part, id, counter, records, now)
    }
  }
}

pub spec fn has_no_empty_row(in_doubt: HoursInDoubt) -> Bool {
  every _, serials in in_doubt { serials.size > 0 }
}

// `Part.due` has its own claims.
pub spec fn is_right_outlook(
  outlook: Outlook,
  schedule: Schedule,
  records: Records,
  now: Time,
) -> Bool {
  outlook.age == highest_age(outlook.part, records, now)
    and outlook.part.due(outlook.age, schedule, now) returns _
    and outlook.due == outlook.part.due(outlook.age, schedule, now)
}

// So do `voyage.schedule` and `ports.target`.
pub spec fn is_right_request(
  request: Request,
  records: Records,
  now: Time,
  margin: Seconds,
) -> Bool {
  opaque

  part = request.outlook.part
  (engine, calls) = look_up(records.ships, request.engine) else return false
  is_in(moves_of(records.swaps, part.serial), request.engine, now)
    and request.calls.value == calls
    and ports.count_choices(calls, part.work, request.outlook.due_at(), now) returns _
    and request.choices == ports.count_choices(calls, part.work, request.outlook.due_at(), now)
    and request.last_read == relied_on(engine.readings, now).last()?.at
    and voyage.schedule(calls, engine.duty, now) returns _
    and is_right_outlook(request.outlook, voyage.schedule(calls, engine.duty, now), records, now)
    and match request.outlook.due {
      some(due) => ports.target(calls, part.work, due.at, now, margin) returns _
        and request.target == ports.target(calls, part.work, due.at, now, margin)
      none => request.target is :after_plan
    }
}

spec fn Forecast.keeps(self, found: Survey) -> Bool {
  @now == found.now
    and @stored == found.stored
    and @problems == found.problems
    and identical(@in_doubt, found.in_doubt)
    and @to_check == found.to_check
    and identical(@unknown_engines, found.unknown_engines)
}

// ## Part of a forecast

// It says nothing that the whole doesn't.
pub spec fn Forecast.is_within(self, whole: Forecast) -> Bool {
  @now == whole.now
    and (every job in @jobs { whole.jobs.has(job) })
    and (every spare in @stored { whole.stored.has(spare) })
    and (every problem in @problems { whole.problems.has(problem) })
    and (every key, serials in @in_doubt {
      whole.in_doubt.get(key) is some(all) and identical(all, serials)
    })
    and (every workshop in @workshops { whole.workshops.has(workshop) })
    and (every listed in @to_check { whole.to_check.has(listed) })
    and every id, _ in @unknown_engines { whole.unknown_engines.has(id) }
}
