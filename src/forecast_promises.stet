// The rules in NOTES.md, as they apply to a whole forecast.
part of forecast

// ## Where a part is

// A part is only shown in storage, or left out as scrapped, if a record says that it came out of
// the engine that it last went into.
pub proof fn no_part_runs_unseen(records: Records, now: Time, margin: Seconds, serial: Text) {
  claim if make(records, now, margin) returns forecast {
    (any job in forecast.jobs { job.outlook.part.serial == serial })
      or times_flagged(forecast.problems, serial) > 0
      or was_taken_out(moves_of(records.swaps, serial))
  }

  if make(records, now, margin) returns forecast
      and records.parts.first_where(listed => listed.serial == serial) is some(part) {
    prove standing(part, records, now) is not :fitted
      or forecast.jobs.map(job => job.outlook.part).has(part)
    prove standing(part, records, now) is not :flagged
      or times_flagged(forecast.problems, serial) > 0
    prove standing(part, records, now) is not :stored
      or was_taken_out(moves_of(records.swaps, serial))
  }
}

// A job is for a listed part, on one of the fleet's ships.
pub proof fn no_job_is_made_up(records: Records, now: Time, margin: Seconds, job: Job) {
  claim if make(records, now, margin) returns forecast {
    if forecast.jobs.has(job) {
      records.parts.has(job.outlook.part)
        and any ship in records.ships { ship.name == job.engine.ship }
    }
  }
}

// ## A part's hours
// `running` gives every second in which an engine really ran, which the program never knows.

// The seconds from `start` to `end` that the part spent in an engine while that engine ran.
pub spec fn true_age(moves: [Move], running: fn(EngineId) -> [Int], start: Int, end: Int) -> Int {
  decreases max(end - start, 0)

  if end <= start { return 0 }
  is_wearing = any move in moves {
    is_in(moves, move.engine, end - 1) and running(move.engine).has(end - 1)
  }

  true_age(moves, running, start, end - 1) + if is_wearing { 1 } else { 0 }
}

pub spec fn time_fitted(moves: [Move], start: Int, end: Int) -> Int {
  decreases max(end - start, 0)

  if end <= start { return 0 }
  is_fitted = any move in moves { is_in(moves, move.engine, end - 1) }
  time_fitted(moves, start, end - 1) + if is_fitted { 1 } else { 0 }
}

pub spec fn Forecast.outlooks(self) -> [Outlook] { @jobs.map(job => job.outlook) + @stored }

// Whenever the engines ran, no part is older than the forecast says.
pub proof fn no_part_is_too_young(
  records: Records,
  now: Time,
  margin: Seconds,
  running: fn(EngineId) -> [Int],
) {
  require every id: EngineId {
    wear.are_honest(relied_on(readings_of(records.ships, id), now), running(id))
  }

  claim if make(records, now, margin) returns forecast {
    every outlook in forecast.outlooks() {
      part = outlook.part
      true_age(moves_of(records.swaps, part.serial), running, part.overhauled, now) <= outlook.age
    }
  }

  if make(records, now, margin) returns forecast {
    prove every outlook in forecast.outlooks() {
      true_age(moves_of(records.swaps, outlook.part.serial), running, outlook.part.overhauled, now)
        <= outlook.age
    } by {
      highest_age_is_enough(outlook.part, records, now, running)
    }
  }
}

pub spec fn hardest_on(part: Part, id: EngineId, records: Records, now: Time) -> [Int] {
  opaque

  fitted = stays(moves_of(records.swaps, part.serial), id, part.overhauled, now)
  wear.hardest_running(measured(readings_of(records.ships, id), now), fitted)
}

// There's a way for the engines to have run that gives the part just this age, and in which no
// counter missed any running, on any engine whose readings are sound.
pub spec fn is_reachable(age: Int, part: Part, records: Records, now: Time) -> Bool {
  moves = moves_of(records.swaps, part.serial)
  true_age(moves, id => hardest_on(part, id, records, now), part.overhauled, now) == age
    and every id: EngineId {
      readings = up_to(readings_of(records.ships, id), now)
      not are_sound(readings) or wear.are_honest(readings, hardest_on(part, id, records, now))
    }
}

// A part gains hours only while it's fitted, and no more than the readings allow.
pub proof fn no_part_is_too_old(records: Records, now: Time, margin: Seconds) {
  claim if make(records, now, margin) returns forecast {
    every outlook in forecast.outlooks() {
      part = outlook.part
      outlook.age <= time_fitted(moves_of(records.swaps, part.serial), part.overhauled, now)
        and is_reachable(outlook.age, part, records, now)
    }
  }

  if make(records, now, margin) returns forecast {
    prove every outlook in forecast.outlooks() {
      outlook.age
          <= time_fitted(moves_of(records.swaps, outlook.part.serial), outlook.part.overhauled, now)
        and is_reachable(outlook.age, outlook.part, records, now)
    } by {
      highest_age_is_reached(outlook.part, records, now)
    }
  }
}

// ## Hours in doubt

pub proof fn no_doubt_goes_unflagged(
  records: Records,
  now: Time,
  margin: Seconds,
  part: Part,
  id: EngineId,
  counter: CounterInDoubt,
) {
  require records.parts.has(part) and is_affected(part, id, counter, records, now)

  claim if make(records, now, margin) returns forecast {
    is_named(forecast.in_doubt, id, counter, part.serial) and forecast.has_flags()
  }
}

// An engine whose readings are sound is never in doubt, whatever the other engines' show.
pub proof fn no_false_alarm(
  records: Records,
  now: Time,
  margin: Seconds,
  id: EngineId,
  counter: CounterInDoubt,
) {
  require are_sound(up_to(readings_of(records.ships, id), now))

  claim if make(records, now, margin) returns forecast { not forecast.in_doubt.has((id, counter)) }

  counters.sound_readings_leave_no_doubt(readings_of(records.ships, id), now, counter)
  if make(records, now, margin) returns forecast
      and forecast.in_doubt.get((id, counter)) is some(serials) {
    prove is_named(forecast.in_doubt, id, counter, serials.keys()[0])
  }
}

// ## A job's due time and port

// Whether the part has reached either limit by the time `at`, if its ship keeps to the voyage plan.
pub spec fn is_past_limit(outlook: Outlook, calls: [Call], duty: Duty, now: Time, at: Int) -> Bool {
  running = voyage.running_between(calls, duty, now, at)
  (outlook.part.calendar_due() is some(date) and date <= at)
    or (now <= at
      and outlook.part.hour_limit is some(limit)
      and outlook.age * day + running >= limit * day)
}

// It's due at the first limit, to within a second and never later.
pub spec fn is_due_in_time(outlook: Outlook, calls: [Call], duty: Duty, now: Time) -> Bool {
  (every at: Time {
    not is_past_limit(outlook, calls, duty, now, at) or (outlook.due is some(due) and due.at <= at)
  })
    and if outlook.due is some(due) {
      is_past_limit(outlook, calls, duty, now, due.at + 1)
    } else {
      true
    }
}

// It's put off if it's due beyond the margin. Otherwise its last choice is the last call where the
// work can start before it's due, and it's flagged as having no port if there's none.
pub spec fn is_well_placed(job: Job, calls: [Call], now: Time, margin: Seconds) -> Bool {
  due = job.outlook.due else return job.placement is :after_plan
  if due.at > now + margin and calls.all(call => due.at > call.stay.end + margin) {
    return job.placement is :after_plan
  }

  in_time = calls.filter(
    call => ports.could_start(call, job.outlook.part.work, max(call.stay.start, now), now, due.at)
  )
  last = job.placement.last_choice() else return job.placement is :no_port(_) and in_time.size == 0
  in_time.has(last)
    and (every call in in_time { call.stay.start <= last.stay.start })
    and if job.placement is :at_port(chosen, _) { in_time.has(chosen) } else { true }
}

pub spec fn is_on_time(job: Job, records: Records, now: Time, margin: Seconds) -> Bool {
  (engine, calls) = look_up(records.ships, job.engine) else return false
  is_due_in_time(job.outlook, calls, engine.duty, now)
    and is_well_placed(job, calls, now, margin)
    // The harm: no part is past a limit by the time that its work can start.
    and if job.placement is :at_port(call, _) {
      not is_past_limit(job.outlook, calls, engine.duty, now, max(call.stay.start, now))
    } else {
      true
    }
}

pub proof fn no_job_is_late(records: Records, now: Time, margin: Seconds) {
  claim if make(records, now, margin) returns forecast {
    every job in forecast.jobs { is_on_time(job, records, now, margin) }
  }

  if make(records, now, margin) returns forecast {
    prove every job in forecast.jobs { is_on_time(job, records, now, margin) } by {
      if request_for(job, survey(records, now, margin).requests) is some(request) {
        shared_job_is_on_time(job, request, forecast.jobs, records, now, margin)
      }
    }
  }
}

// A part in storage gains no more hours, but its calendar limit still runs.
pub proof fn no_spare_is_late(records: Records, now: Time, margin: Seconds) {
  claim if make(records, now, margin) returns forecast {
    every spare in forecast.stored {
      is_due_in_time(spare, [], Duty { at_sea: 0, in_port: 0 }, now)
    }
  }

  if make(records, now, margin) returns forecast {
    prove every spare in forecast.stored {
      is_due_in_time(spare, [], Duty { at_sea: 0, in_port: 0 }, now)
    } by {
      right_spare_is_due_in_time(spare, records, now)
    }
  }
}

// ## Workshop hours

// No row shows a workshop with more work than it offers, and every job that's booked there counts.
pub proof fn no_workshop_is_overbooked(records: Records, now: Time, margin: Seconds) {
  claim if make(records, now, margin) returns forecast {
    every workshop in forecast.workshops {
      workshop.booked + workshop.held <= workshop.offered
        and workshop.booked == workshops.booked_work(forecast.jobs, workshop.ship, workshop.call)
    }
  }
}

// A job on a ship whose calls have no limits is never moved, or told that there's no room.
pub proof fn only_a_limit_moves_a_job(records: Records, now: Time, margin: Seconds, job: Job) {
  require every call in calls_of(records.ships, job.engine) { call.workshop_limit is none }

  claim if make(records, now, margin) returns forecast {
    not forecast.jobs.has(job)
      or job.placement is :at_port(_, none)
        | :no_port(:held_at(_))
        | :no_port(:none_planned)
        | :after_plan
  }

  if make(records, now, margin) returns forecast and forecast.jobs.has(job) {
    if request_for(job, survey(records, now, margin).requests) is some(request) {
      right_request_can_be_booked(request, records, now, margin)
      calls = calls_of(records.ships, job.engine)
      prove workshops.is_shared_well(job, calls, forecast.jobs, now)
      prove if job.placement.last_choice() is some(last) {
        calls.has(last)
          and last.workshop_limit is none
          and workshops.is_choice_of(job.outlook, last, now)
      }

      prove job.placement is not :no_room(_, _)
    }
  }
}

// ## What makes no difference

// The two have the same parts and swaps, in any order, and the same engines. An engine's readings
// may differ in any way that counter_rules.stet shows to be equivalent: by their order, by
// duplicates, by readings from the future or by a slip.
pub spec fn say_the_same(records: Records, others: Records, now: Time) -> Bool {
  (every part: Part { records.parts.has(part) == others.parts.has(part) })
    and (every swap: Swap { records.swaps.has(swap) == others.swaps.has(swap) })
    and every id: EngineId {
      match (look_up(records.ships, id), look_up(others.ships, id)) {
        (some((engine, calls)), some((other, other_calls))) => engine.duty == other.duty
          and calls == other_calls
          and counters.are_equivalent(engine.readings, other.readings, now)
        (none, none) => true
        else => false
      }
    }
}

// Serials settle the order of booking. The maintenance server's answer is refused if it has one
// twice.
pub spec fn has_distinct_serials(records: Records) -> Bool {
  every j in 0..records.parts.size {
    every i in 0..j { records.parts[i].serial != records.parts[j].serial }
  }
}

// Then every part has the same hours, due time, port and last reading, or is flagged in both.
pub proof fn same_records_same_forecast(
  records: Records,
  others: Records,
  now: Time,
  margin: Seconds,
) {
  require say_the_same(records, others, now)
  require has_distinct_serials(records) and has_distinct_serials(others)

  claim if make(records, now, margin) returns forecast {
    if make(others, now, margin) returns other {
      forecast.jobs == other.jobs
        and (every spare in forecast.stored { other.stored.has(spare) })
        and every serial: Text {
          (times_flagged(forecast.problems, serial) > 0)
            == (times_flagged(other.problems, serial) > 0)
        }
    }
  }

  same_before_sharing(records, others, now, margin)
  same_before_sharing(others, records, now, margin)
  if make(records, now, margin) returns _ {
    if make(others, now, margin) returns _ {
      requests = survey(records, now, margin).requests
      other_requests = survey(others, now, margin).requests
      requests_have_distinct_serials(requests, records, now)
      requests_have_distinct_serials(other_requests, others, now)
      workshops.order_is_ignored(requests, other_requests, now)
    }
  }
}

// The same parts are named too, for an engine whose two lists of readings leave the same counters
// in doubt. `counters.slip_is_ignored` says when a slip does.
pub proof fn same_records_same_doubts(
  records: Records,
  others: Records,
  now: Time,
  margin: Seconds,
  id: EngineId,
  counter: CounterInDoubt,
  serial: Text,
) {
  require say_the_same(records, others, now)
  require counters.have_same_doubts(
    readings_of(records.ships, id),
    readings_of(others.ships, id),
    now,
  )

  claim if make(records, now, margin) returns forecast {
    if make(others, now, margin) returns other {
      is_named(forecast.in_doubt, id, counter, serial)
        == is_named(other.in_doubt, id, counter, serial)
    }
  }

  affected_are_the_same(id, counter, serial, records, others, now)
}
