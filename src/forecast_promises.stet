// The rules in NOTES.md, as they apply to a whole forecast.
part of forecast

// ## A part's hours
// `running` gives every second in which an engine really ran, which the program never knows.

// The seconds from `start` to `end` that the part spent in an engine while that engine ran.
pub spec fn true_age(moves: [Move], running: fn(EngineId) -> [Int], start: Int, end: Int) -> Int {
  decreases max(end - start, 0)

  if end <= start { return 0 }
  is_wearing = any move in moves {
    is_in(moves, move.engine, end - 1) and running(move.engine).has(end - 1)
  }

  true_age(moves, running, start, end - 1) + if is_wearing { 1 } else { 0 }
}

pub spec fn time_fitted(moves: [Move], start: Int, end: Int) -> Int {
  decreases max(end - start, 0)

  if end <= start { return 0 }
  is_fitted = any move in moves { is_in(moves, move.engine, end - 1) }
  time_fitted(moves, start, end - 1) + if is_fitted { 1 } else { 0 }
}

pub spec fn Forecast.outlooks(self) -> [Outlook] { @jobs.map(job => job.outlook) + @stored }

// Whenever the engines ran, no part is older than the forecast says.
pub proof fn no_part_is_too_young(
  records: Records,
  now: Time,
  margin: Seconds,
  running: fn(EngineId) -> [Int],
) {
  require every id: EngineId {
    wear.are_honest(relied_on(readings_of(records.ships, id), now), running(id))
  }

  claim if make(records, now, margin) returns forecast {
    every outlook in forecast.outlooks() {
      part = outlook.part
      true_age(moves_of(records.swaps, part.serial), running, part.overhauled, now) <= outlook.age
    }
  }

  if make(records, now, margin) returns forecast {
    outlooks_are_right(forecast, records, now, margin)
    prove every outlook in forecast.outlooks() {
      true_age(moves_of(records.swaps, outlook.part.serial), running, outlook.part.overhauled, now)
        <= outlook.age
    } by {
      highest_age_is_enough(outlook.part, records, now, running)
    }
  }
}

pub spec fn hardest_on(part: Part, id: EngineId, records: Records, now: Time) -> [Int] {
  opaque

  fitted = stays(moves_of(records.swaps, part.serial), id, part.overhauled, now)
  wear.hardest_running(measured(readings_of(records.ships, id), now), fitted)
}

// There's a way for the engines to have run that gives the part just this age, and in which no
// counter missed any running, on any engine whose readings are sound.
pub spec fn is_reachable(age: Int, part: Part, records: Records, now: Time) -> Bool {
  moves = moves_of(records.swaps, part.serial)
  true_age(moves, id => hardest_on(part, id, records, now), part.overhauled, now) == age
    and every id: EngineId {
      readings = up_to(readings_of(records.ships, id), now)
      not are_sound(readings) or wear.are_honest(readings, hardest_on(part, id, records, now))
    }
}

// A part gains hours only while it's fitted, and no more than the readings allow.
pub proof fn no_part_is_too_old(records: Records, now: Time, margin: Seconds) {
  claim if make(records, now, margin) returns forecast {
    every outlook in forecast.outlooks() {
      part = outlook.part
      outlook.age <= time_fitted(moves_of(records.swaps, part.serial), part.overhauled, now)
        and is_reachable(outlook.age, part, records, now)
    }
  }

  if make(records, now, margin) returns forecast {
    outlooks_are_right(forecast, records, now, margin)
    prove every outlook in forecast.outlooks() {
      outlook.age
          <= time_fitted(moves_of(records.swaps, outlook.part.serial), outlook.part.overhauled, now)
        and is_reachable(outlook.age, outlook.part, records, now)
    } by {
      highest_age_is_reached(outlook.part, records, now)
    }
  }
}
