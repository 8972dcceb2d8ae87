// Lemmas for the claims about the whole forecast.
part of forecast

spec fn is_tracked(found: Tracked?, listed: (Engine, List<Call>)?, now: Time) -> Bool {
  (engine, calls) = listed else return found is none
  found is some(tracked)
    and tracked.calls.value == calls
    and tracked.history.spans == measured(engine.readings, now)
    and tracked.history.last_read == relied_on(engine.readings, now).last()?.at
    and (every counter: CounterInDoubt {
      tracked.history.in_doubt.has(counter) == is_in_doubt(counter, engine.readings, now)
    })
    and voyage.schedule(calls, engine.duty, now) returns _
    and tracked.schedule == voyage.schedule(calls, engine.duty, now)
}

spec fn are_tracked(engines: Map<EngineId, Tracked>, ships: [Ship], now: Time) -> Bool {
  every id: EngineId { is_tracked(engines.get(id), look_up(ships, id), now) }
}

proof fn engines_add_up(
  found: Whereabouts,
  engines: Map<EngineId, Tracked>,
  part: Part,
  records: Records,
  now: Time,
) {
  spec moves = moves_of(records.swaps, part.serial)

  require found.accounts_for(moves, part.overhauled, now)
    and are_tracked(engines, records.ships, now)

  claim highest_age(part, records, now) == found.fitted.entry_list().sum(entry => {
    wear.allowance(engines.get(entry.key)?.history.spans else measured([], now), entry.value)
  })

  prove every id: EngineId {
    hours_in(id, part, records, now)
        == wear.allowance(measured(readings_of(records.ships, id), now), found.stays_in(id))
      and (hours_in(id, part, records, now) == 0
        or (found.fitted.has(id) and engines_of(moves).has(id)))
  } by {
    stays_give_hours(found, id, part, records, now)
  }

  sums_agree(engines_of(moves), found.fitted.keys(), id => hours_in(id, part, records, now))
  prove highest_age(part, records, now)
    == found.fitted.entry_list().sum(entry => hours_in(entry.key, part, records, now))
  prove every entry in found.fitted.entry_list() {
    wear.allowance(engines.get(entry.key)?.history.spans else measured([], now), entry.value)
      == hours_in(entry.key, part, records, now)
  } by {
    prove is_tracked(engines.get(entry.key), look_up(records.ships, entry.key), now)
    prove found.stays_in(entry.key) == entry.value
  }
}

proof fn stays_give_hours(
  found: Whereabouts,
  id: EngineId,
  part: Part,
  records: Records,
  now: Time,
) {
  spec moves = moves_of(records.swaps, part.serial)
  spec spans = measured(readings_of(records.ships, id), now)

  require found.accounts_for(moves, part.overhauled, now)

  claim hours_in(id, part, records, now) == wear.allowance(spans, found.stays_in(id))
  claim hours_in(id, part, records, now) == 0
    or (found.fitted.has(id) and engines_of(moves).has(id))

  fitted = stays(moves, id, part.overhauled, now)
  wear.same_seconds_same_allowance(spans, found.stays_in(id), fitted)
  prove wear.allowance(spans, []) == 0
  if not engines_of(moves).has(id) { wear.same_seconds_same_allowance(spans, [], fitted) }
}

// Two lists with no duplicates have the same sum, if what only one of them has counts for nothing.
proof fn sums_agree(ids: [EngineId], others: [EngineId], term: fn(EngineId) -> Int) {
  require every j in 0..ids.size {
    every i in 0..j { ids[i] != ids[j] }
  }

  require every j in 0..others.size {
    every i in 0..j { others[i] != others[j] }
  }

  require every id in ids { others.has(id) or term(id) == 0 }
  require every id in others { ids.has(id) or term(id) == 0 }

  claim ids.sum(term) == others.sum(term)
  decreases ids.size

  if ids.last() is some(last) {
    if others.find(last) is some(at) {
      sums_agree(ids[..ids.size - 1], others.without(at), term)
    } else {
      sums_agree(ids[..ids.size - 1], others, term)
    }
  }
}

// ## A part's true age, engine by engine

spec fn is_in_one_place(moves: [Move]) -> Bool {
  every a in moves {
    every b in moves {
      not (a.is_fitting and b.is_fitting and a.at == b.at) or a.engine == b.engine
    }
  }
}

proof fn true_age_by_engine(
  part: Part,
  records: Records,
  now: Time,
  running: fn(EngineId) -> [Int],
  end: Time,
) {
  spec moves = moves_of(records.swaps, part.serial)

  require is_in_one_place(moves) and end <= now

  claim true_age(moves, running, part.overhauled, end) == engines_of(moves)
    .sum(id => wear.true_age(running(id), stays(moves, id, part.overhauled, now), earliest, end))

  decreases end - earliest

  if end > earliest {
    true_age_by_engine(part, records, now, running, end - 1)
    second = end - 1

    one_term_grows(
      engines_of(moves),
      id => wear.true_age(running(id), stays(moves, id, part.overhauled, now), earliest, second),
      id => wear.true_age(running(id), stays(moves, id, part.overhauled, now), earliest, end),
      id => part.overhauled <= second and is_in(moves, id, second) and running(id).has(second),
    )
  }
}

proof fn one_term_grows(
  ids: [EngineId],
  before: fn(EngineId) -> Int,
  after: fn(EngineId) -> Int,
  grows: fn(EngineId) -> Bool,
) {
  require every j in 0..ids.size {
    every i in 0..j { not (grows(ids[i]) and grows(ids[j])) }
  }

  require every id in ids {
    after(id) == before(id) + if grows(id) { 1 } else { 0 }
  }

  claim ids.sum(after) == ids.sum(before) + if any id in ids { grows(id) } { 1 } else { 0 }

  if ids.size > 0 { one_term_grows(ids[..ids.size - 1], before, after, grows) }
}

proof fn highest_age_is_enough(
  part: Part,
  records: Records,
  now: Time,
  running: fn(EngineId) -> [Int],
) {
  spec moves = moves_of(records.swaps, part.serial)

  require standing(part, records, now) is not :flagged
  require every id: EngineId {
    wear.are_honest(relied_on(readings_of(records.ships, id), now), running(id))
  }

  claim true_age(moves, running, part.overhauled, now) <= highest_age(part, records, now)

  true_age_by_engine(part, records, now, running, now)
  prove every id in engines_of(moves) {
    wear.true_age(running(id), stays(moves, id, part.overhauled, now), earliest, now)
      <= hours_in(id, part, records, now)
  } by {
    wear.covers_true_age(
      readings_of(records.ships, id),
      stays(moves, id, part.overhauled, now),
      now,
      running(id),
    )
  }
}

proof fn highest_age_is_reached(part: Part, records: Records, now: Time) {
  spec moves = moves_of(records.swaps, part.serial)

  require standing(part, records, now) is not :flagged

  claim is_reachable(highest_age(part, records, now), part, records, now)
  claim highest_age(part, records, now) <= time_fitted(moves, part.overhauled, now)

  true_age_by_engine(part, records, now, id => hardest_on(part, id, records, now), now)
  prove every id: EngineId {
    readings = up_to(readings_of(records.ships, id), now)
    running = hardest_on(part, id, records, now)
    wear.true_age(running, stays(moves, id, part.overhauled, now), earliest, now)
        == hours_in(id, part, records, now)
      and (not are_sound(readings) or wear.are_honest(readings, running))
  } by {
    wear.allowance_is_reached(
      readings_of(records.ships, id),
      stays(moves, id, part.overhauled, now),
      now,
    )
  }
}

proof fn unflagged_is_in_one_place(part: Part, records: Records, now: Time) {
  require standing(part, records, now) is not :flagged

  claim is_in_one_place(moves_of(records.swaps, part.serial))
}

// ## Hours in doubt

// What `name_if_affected` looks for.
spec fn ran_on(
  counter: CounterInDoubt,
  id: EngineId,
  found: Whereabouts,
  engines: Map<EngineId, Tracked>,
) -> Bool {
  engines.get(id) is some(engine)
    and engine.history.in_doubt.has(counter)
    and found.fitted.get(id) is some(fitted)
    and affects(counter, fitted)
}

proof fn stays_show_who_is_affected(
  counter: CounterInDoubt,
  id: EngineId,
  found: Whereabouts,
  engines: Map<EngineId, Tracked>,
  part: Part,
  records: Records,
  now: Time,
) {
  spec moves = moves_of(records.swaps, part.serial)

  require found.accounts_for(moves, part.overhauled, now)
    and are_tracked(engines, records.ships, now)
    and standing(part, records, now) is not :flagged

  claim ran_on(counter, id, found, engines) == is_affected(part, id, counter, records, now)

  prove is_tracked(engines.get(id), look_up(records.ships, id), now)
  if is_in_doubt(counter, readings_of(records.ships, id), now) {
    prove counter.reading.at <= now
    prove every period in found.stays_in(id) {
      second = max(period.start, counter.first_read)
      second >= period.end or times_covered(found.stays_in(id), second) > 0
    }
  }
}

// ## Due times and ports

spec fn request_for(job: Job, requests: [Request]) -> Request? {
  claim if result is some(request) {
    requests.has(request) and workshops.need_of(request) == workshops.need_met_by(job)
  }

  claim (result is not none)
    == requests.map(request => workshops.need_of(request)).has(workshops.need_met_by(job))

  requests.first_where(request => workshops.need_of(request) == workshops.need_met_by(job))
}

proof fn right_request_is_due_in_time(
  request: Request,
  records: Records,
  now: Time,
  margin: Seconds,
) {
  require is_right_request(request, records, now, margin)

  claim look_up(records.ships, request.engine) is some((engine, calls))
    and is_due_in_time(request.outlook, calls, engine.duty, now)
}

proof fn shared_job_is_on_time(
  job: Job,
  request: Request,
  jobs: [Job],
  records: Records,
  now: Time,
  margin: Seconds,
) {
  require is_right_request(request, records, now, margin)
  require workshops.need_met_by(job) == workshops.need_of(request)
  require workshops.is_booked_well(job, calls_of(records.ships, job.engine), jobs, now)

  claim is_on_time(job, records, now, margin)

  right_request_is_due_in_time(request, records, now, margin)
  prove is_well_placed(job, calls_of(records.ships, job.engine), now, margin)
}

proof fn sharing_keeps_the_parts(jobs: [Job], requests: [Request]) {
  spec after = jobs.map(job => workshops.need_met_by(job))
  spec before = requests.map(request => workshops.need_of(request))

  require is_permutation(after, before)

  claim is_permutation(
    jobs.map(job => job.outlook.part),
    requests.map(request => request.outlook.part),
  )

  permutation_map(after, before, need => need.outlook.part)
  prove after.map(need => need.outlook.part) == jobs.map(job => job.outlook.part)
  prove before.map(need => need.outlook.part) == requests.map(request => request.outlook.part)
}

proof fn right_request_can_be_booked(
  request: Request,
  records: Records,
  now: Time,
  margin: Seconds,
) {
  require is_right_request(request, records, now, margin)

  claim workshops.has_right_target(request, now)
  claim request.calls.value == calls_of(records.ships, request.engine)
}

proof fn right_spare_is_due_in_time(spare: Outlook, records: Records, now: Time) {
  require is_right_outlook(spare, in_storage, records, now)

  spec idle = Duty { at_sea: 0, in_port: 0 }
  claim is_due_in_time(spare, [], idle, now)
}

// ## Records that say the same

spec fn are_same_moves(moves: [Move], others: [Move]) -> Bool {
  (every move in moves { others.has(move) }) and every move in others { moves.has(move) }
}

proof fn moves_are_the_same(serial: Text, records: Records, others: Records, now: Time) {
  require say_the_same(records, others, now)

  spec moves = moves_of(records.swaps, serial)
  spec other_moves = moves_of(others.swaps, serial)
  claim are_same_moves(moves, other_moves)

  prove every swap in records.swaps { others.swaps.has(swap) }
  prove every swap in others.swaps { records.swaps.has(swap) }
}

proof fn place_is_the_same(moves: [Move], others: [Move], id: EngineId, second: Int) {
  require are_same_moves(moves, others)

  claim is_in(moves, id, second) == is_in(others, id, second)
}

proof fn part_is_the_same(part: Part, records: Records, others: Records, now: Time) {
  require say_the_same(records, others, now)

  claim standing(part, records, now) == standing(part, others, now)
  claim highest_age(part, records, now) == highest_age(part, others, now)

  moves = moves_of(records.swaps, part.serial)
  other_moves = moves_of(others.swaps, part.serial)
  moves_are_the_same(part.serial, records, others, now)
  prove every move in moves {
    is_in(moves, move.engine, now) == is_in(other_moves, move.engine, now)
      and (look_up(records.ships, move.engine) is none)
        == (look_up(others.ships, move.engine) is none)
  } by {
    place_is_the_same(moves, other_moves, move.engine, now)
  }

  prove every move in moves {
    is_impossible(move, moves, part.overhauled, now)
      == is_impossible(move, other_moves, part.overhauled, now)
  }

  prove every id: EngineId {
    hours_in(id, part, records, now) == hours_in(id, part, others, now)
  }

  sums_agree(engines_of(moves), engines_of(other_moves), id => hours_in(id, part, records, now))
}

proof fn request_is_the_same(
  request: Request,
  other: Request,
  records: Records,
  others: Records,
  now: Time,
  margin: Seconds,
) {
  require say_the_same(records, others, now) and request.outlook.part == other.outlook.part
  require standing(request.outlook.part, records, now) is :fitted
  require is_right_request(request, records, now, margin)
    and is_right_request(other, others, now, margin)

  claim request == other

  part = request.outlook.part
  part_is_the_same(part, records, others, now)
  moves_are_the_same(part.serial, records, others, now)
  unflagged_is_in_one_place(part, records, now)
}

proof fn flag_is_the_same(serial: Text, records: Records, others: Records, now: Time) {
  require say_the_same(records, others, now)
  require every part: Part { standing(part, records, now) == standing(part, others, now) }

  claim is_unaccounted_for(serial, records, now) == is_unaccounted_for(serial, others, now)
  claim (records.parts.count(
    part => part.serial == serial and standing(part, records, now) is :flagged
  ) > 0)
    == (others.parts.count(
      part => part.serial == serial and standing(part, others, now) is :flagged
    ) > 0)

  moves_are_the_same(serial, records, others, now)
  prove every part in records.parts { others.parts.has(part) }
  prove every part in others.parts { records.parts.has(part) }
}

proof fn same_before_sharing(records: Records, others: Records, now: Time, margin: Seconds) {
  require say_the_same(records, others, now)

  claim if survey(records, now, margin) returns found {
    if survey(others, now, margin) returns other {
      (every request in found.requests { other.requests.has(request) })
        and (every spare in found.stored { other.stored.has(spare) })
        and every serial: Text {
          (times_flagged(found.problems, serial) > 0) == (times_flagged(other.problems, serial) > 0)
        }
    }
  }

  if survey(records, now, margin) returns found {
    if survey(others, now, margin) returns other {
      prove every part: Part {
        standing(part, records, now) == standing(part, others, now)
          and highest_age(part, records, now) == highest_age(part, others, now)
      } by {
        part_is_the_same(part, records, others, now)
      }

      prove every i, request in found.requests { other.requests.has(request) } by {
        prove records.parts.filter(part => standing(part, records, now) is :fitted)[i]
          == request.outlook.part
        prove others.parts
          .filter(part => standing(part, others, now) is :fitted)
          .has(request.outlook.part)
        if other.requests.map(each_request => each_request.outlook.part).find(request.outlook.part)
            is some(j) {
          request_is_the_same(request, other.requests[j], records, others, now, margin)
        }
      }

      prove every i, spare in found.stored { other.stored.has(spare) } by {
        prove others.parts.filter(part => standing(part, others, now) is :stored).has(spare.part)
        if other.stored.map(each_spare => each_spare.part).find(spare.part) is some(j) {
          prove other.stored[j] == spare
        }
      }

      prove every serial: Text {
        (times_flagged(found.problems, serial) > 0) == (times_flagged(other.problems, serial) > 0)
      } by {
        flag_is_the_same(serial, records, others, now)
      }
    }
  }
}

proof fn requests_have_distinct_serials(requests: [Request], records: Records, now: Time) {
  require has_distinct_serials(records)
  require requests.map(request => request.outlook.part)
    == records.parts.filter(part => standing(part, records, now) is :fitted)

  claim workshops.are_distinct(requests)
}

proof fn affected_are_the_same(
  id: EngineId,
  counter: CounterInDoubt,
  serial: Text,
  records: Records,
  others: Records,
  now: Time,
) {
  require say_the_same(records, others, now)
  require is_in_doubt(counter, readings_of(records.ships, id), now)
    == is_in_doubt(counter, readings_of(others.ships, id), now)

  claim (any part in records.parts {
    part.serial == serial and is_affected(part, id, counter, records, now)
  })
    == any part in others.parts {
      part.serial == serial and is_affected(part, id, counter, others, now)
    }

  prove every part: Part {
    is_affected(part, id, counter, records, now) == is_affected(part, id, counter, others, now)
  } by {
    part_is_the_same(part, records, others, now)
    moves_are_the_same(part.serial, records, others, now)
  }

  prove every part in records.parts { others.parts.has(part) }
  prove every part in others.parts { records.parts.has(part) }
}
