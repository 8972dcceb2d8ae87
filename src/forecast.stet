// Puts the two servers' records together into a forecast for every part.
part forecast_rules, forecast_promises, proofs/forecast

import ./counters {
  CounterInDoubt, History, Reading, ReadingToCheck, are_sound, is_in_doubt, measured, relied_on,
  up_to,
}
import ./parts { Due, Part }
import ./ports { Placement, Target }
import ./swaps {
  Conflict, EngineId, Move, Whereabouts, is_impossible, is_in, is_mislaid, was_taken_out,
}
import ./units { Period, Seconds, Time, day, earliest, times_covered }
import ./voyage { Call, Duty, Schedule }
import ./wear
import ./workshops { Request, Workshop }

pub data Engine { name: Text, duty: Duty, readings: List<Reading> }
pub data Ship { name: Text, engines: List<Engine>, calls: List<Call> }

// `removed` and `fitted` are serial numbers.
pub data Swap { at: Time, engine: EngineId, removed: Text?, fitted: Text? }

// No two ships, engines of one ship, or parts have the same name.
pub data Records { ships: List<Ship>, parts: List<Part>, swaps: List<Swap> }

// `age` is the highest possible running time since the last overhaul.
pub data Outlook { part: Part, age: Seconds, due: Due? }

pub fn Outlook.due_at(self) -> Int { @due?.at else Int.max_value() }

// The soonest comes first, and a part that's never due comes last.
pub fn Outlook.urgency(self) -> (Int, Str) { (@due_at(), @part.serial[..]) }

// The next overhaul of a part that's fitted. `last_read` is the engine's last reading that's used.
pub data Job { outlook: Outlook, engine: EngineId, last_read: Time?, placement: Placement }

// Why a part can't be forecast.
pub type Problem =
  | conflict(Conflict)
  | overhauled_in_future(Time)
  | in_unknown_engine(EngineId)
  | not_listed(EngineId)  // It's fitted there, but the list of parts doesn't have it.

// The serials of the parts that each counter affects. One that affects none is left out.
pub type HoursInDoubt = Map<(EngineId, CounterInDoubt), Set<Text>>

// Each part is in just one of `jobs`, `stored` and `problems`.
pub data Forecast {
  now: Time,
  jobs: List<Job> = [],
  stored: List<Outlook> = [],
  problems: List<(Text, Problem)> = [],
  in_doubt: HoursInDoubt = Map(),
  workshops: List<Workshop> = [],
  to_check: List<(EngineId, ReadingToCheck)> = [],
  // These have no readings. Each has the serials of the parts that were aged in it.
  unknown_engines: Map<EngineId, Set<Text>> = Map(),
}

// What's known before the workshop hours are shared out. The other fields are as in a Forecast.
data Survey {
  now: Time,
  requests: List<Request> = [],
  stored: List<Outlook> = [],
  problems: List<(Text, Problem)> = [],
  in_doubt: HoursInDoubt = Map(),
  to_check: List<(EngineId, ReadingToCheck)> = [],
  unknown_engines: Map<EngineId, Set<Text>> = Map(),
}

// All that's known of one engine's past and future.
data Tracked { history: History, schedule: Schedule, calls: Frozen<List<Call>> }

const in_storage = Schedule { legs: [], afterward: 0 }

fn moves_by_serial(records: [Swap]) -> Map<Text, List<Move>> {
  claim every serial: Text { (result.get(serial) else []) == moves_of(records, serial) }

  var moves = Map<Text, List<Move>>()
  for i, swap in records {
    invariant every serial: Text {
      (moves.get(serial) else []) == moves_of(records[..i], serial)
    }

    if swap.removed is some(serial) {
      moves.get_or_insert(serial, [])
        .push(Move { at: swap.at, engine: swap.engine, is_fitting: false })
    }

    if swap.fitted is some(serial) {
      moves.get_or_insert(serial, [])
        .push(Move { at: swap.at, engine: swap.engine, is_fitting: true })
    }
  }

  moves
}

fn track(
  ships: [Ship],
  now: Time,
  edit to_check: List<(EngineId, ReadingToCheck)>,
) -> Map<EngineId, Tracked> {
  claim are_tracked(result, ships, now)

  var engines = Map<EngineId, Tracked>()
  for i, ship in ships {
    invariant every id: EngineId { is_tracked(engines.get(id), look_up(ships[..i], id), now) }

    for j, engine in ship.engines {
      invariant every id: EngineId {
        is_tracked(engines.get(id), look_up_on(ship, j, id) else look_up(ships[..i], id), now)
      }

      id = EngineId { ship: ship.name, engine: engine.name }
      history = counters.rebuild(engine.readings, now)
      for listed in history.to_check { to_check.push((id, listed)) }
      schedule = voyage.schedule(ship.calls, engine.duty, now)
      engines[id] = Tracked { history, schedule, calls: Frozen.of(ship.calls) }
    }
  }

  engines
}

fn age_of(found: Whereabouts, engines: Map<EngineId, Tracked>, now: Time) -> Seconds {
  claim result == found.fitted.entry_list().sum(entry => {
    wear.allowance(engines.get(entry.key)?.history.spans else measured([], now), entry.value)
  })

  var age = 0
  for id, fitted in found.fitted {
    age += match engines.get(id) {
      some(engine) => wear.highest_possible(engine.history.spans, fitted)
      none => wear.highest_possible(counters.rebuild([], now).spans, fitted)
    }
  }

  age
}

// Whether any of the time that a part was fitted is between the counter's first reading and the one
// in doubt.
fn affects(counter: CounterInDoubt, fitted: [Period]) -> Bool {
  fitted.any(period => max(period.start, counter.first_read) < min(period.end, counter.reading.at))
}

fn name_if_affected(
  edit in_doubt: HoursInDoubt,
  serial: Text,
  found: Whereabouts,
  engines: Map<EngineId, Tracked>,
) {
  claim if has_no_empty_row(old in_doubt) { has_no_empty_row(in_doubt) }
  claim every id: EngineId, counter: CounterInDoubt, other: Text {
    is_named(in_doubt, id, counter, other)
      == (is_named(old in_doubt, id, counter, other)
        or (other == serial and ran_on(counter, id, found, engines)))
  }

  for id, fitted in found.fitted {
    invariant every done: EngineId, counter: CounterInDoubt, other: Text {
      is_named(in_doubt, done, counter, other)
        == (is_named(old in_doubt, done, counter, other)
          or (other == serial and not _rest.has(done) and ran_on(counter, done, found, engines)))
    }

    engine = engines.get(id) else continue
    spec so_far = in_doubt
    for i, counter in engine.history.in_doubt {
      invariant every any_id: EngineId, done: CounterInDoubt, other: Text {
        is_named(in_doubt, any_id, done, other)
          == (is_named(so_far, any_id, done, other)
            or (other == serial
              and any_id == id
              and engine.history.in_doubt[..i].has(done)
              and affects(done, fitted)))
      }

      if affects(counter, fitted) { in_doubt.get_or_insert((id, counter), Set()).add(serial) }
    }
  }
}

fn Survey.add_part(
  edit self,
  part: Part,
  moves: [Move],
  engines: Map<EngineId, Tracked>,
  margin: Seconds,
  records: ProofOnly<Records>,
) {
  proved require moves == moves_of(records.swaps, part.serial)
    and are_tracked(engines, records.ships, @now)

  claim fails == (standing(part, records, @now) is :flagged)
  claim @now == old @now and @problems == old @problems
  claim if standing(part, records, @now) is :fitted {
    @requests.last() is some(request)
      and @requests == old @requests + [request]
      and request.outlook.part == part
      and is_right_request(request, records, @now, margin)
  } else {
    @requests == old @requests
  }

  claim if standing(part, records, @now) is :stored {
    @stored.last() is some(spare)
      and @stored == old @stored + [spare]
      and spare.part == part
      and is_right_outlook(spare, in_storage, records, @now)
  } else {
    @stored == old @stored
  }

  claim if has_no_empty_row(old @in_doubt) { has_no_empty_row(@in_doubt) }
  claim every id: EngineId, counter: CounterInDoubt, serial: Text {
    is_named(@in_doubt, id, counter, serial)
      == (is_named(old @in_doubt, id, counter, serial)
        or (serial == part.serial and is_affected(part, id, counter, records, @now)))
  }

  if part.overhauled > @now { fail Problem.overhauled_in_future(part.overhauled) }
  found = swaps.follow(moves, part.overhauled, @now) catch e { fail Problem.conflict(e) }
  age = age_of(found, engines, @now)
  proof engines_add_up(found, engines, part, records, @now)

  if found.now_in is some(id) {
    engine = engines.get(id) else fail Problem.in_unknown_engine(id)
    outlook = Outlook { part, age, due: part.due(age, engine.schedule, @now) }
    target: Target = match outlook.due {
      some(due) => ports.target(engine.calls.value, part.work, due.at, @now, margin)
      none => :after_plan
    }

    @requests.push(Request {
      outlook,
      engine: id,
      last_read: engine.history.last_read,
      calls: engine.calls,
      choices: ports.count_choices(engine.calls.value, part.work, outlook.due_at(), @now),
      target,
    })
  } else {
    @stored.push(Outlook { part, age, due: part.due(age, in_storage, @now) })
  }

  name_if_affected(edit @in_doubt, part.serial, found, engines)
  prove every id: EngineId, counter: CounterInDoubt {
    ran_on(counter, id, found, engines) == is_affected(part, id, counter, records, @now)
  } by {
    stays_show_who_is_affected(counter, id, found, engines, part, records, @now)
  }

  for id, _ in found.fitted {
    if not engines.has(id) { @unknown_engines.get_or_insert(id, Set()).add(part.serial) }
  }
}

// A serial that's unlisted and has been taken out belongs to a part that has been scrapped.
fn problem_of_unlisted(moves: [Move], now: Time) -> Problem? {
  claim (result is not none) == may_be_fitted(moves, now)

  if swaps.open_fitting(moves) is some(fitting) { return :not_listed(fitting.engine) }

  sorted = swaps.in_order(moves)
  move = try sorted.last()
  if move.at > now { :conflict(:in_future(move)) } else { none }
}

// Works out each part's hours and due time, and where its job would go if every call had room.
fn survey(records: Records, now: Time, margin: Seconds) -> Survey {
  claim result.now == now

  // No part goes missing, or is in the wrong place, or is there twice.
  claim result.requests.map(request => request.outlook.part)
    == records.parts.filter(part => standing(part, records, now) is :fitted)
  claim result.stored.map(spare => spare.part)
    == records.parts.filter(part => standing(part, records, now) is :stored)
  claim every serial: Text {
    times_flagged(result.problems, serial)
      == records.parts.count(
        part => part.serial == serial and standing(part, records, now) is :flagged
      ) + if is_unaccounted_for(serial, records, now) { 1 } else { 0 }
  }

  claim every request in result.requests { is_right_request(request, records, now, margin) }
  claim every spare in result.stored { is_right_outlook(spare, in_storage, records, now) }
  claim names_the_affected(result.in_doubt, records.parts, records, now)

  var found = Survey { now }
  engines = track(records.ships, now, edit found.to_check)
  moves = moves_by_serial(records.swaps)

  var listed = Set<Text>()
  for i, part in records.parts {
    invariant found.now == now
    invariant found.requests.map(request => request.outlook.part)
      == records.parts[..i].filter(done => standing(done, records, now) is :fitted)
    invariant found.stored.map(spare => spare.part)
      == records.parts[..i].filter(done => standing(done, records, now) is :stored)
    invariant every serial: Text {
      times_flagged(found.problems, serial) == records.parts[..i].count(
        done => done.serial == serial and standing(done, records, now) is :flagged
      )
    }

    invariant every serial: Text {
      listed.has(serial) == records.parts[..i].any(done => done.serial == serial)
    }

    invariant every request in found.requests { is_right_request(request, records, now, margin) }
    invariant every spare in found.stored { is_right_outlook(spare, in_storage, records, now) }
    invariant names_the_affected(found.in_doubt, records.parts[..i], records, now)

    listed.add(part.serial)
    found.add_part(
      part,
      moves.get(part.serial) else [],
      engines,
      margin,
      proof_only(records),
    ) catch problem {
      found.problems.push((part.serial, problem))
    }
  }

  spec of_listed = found.problems
  for serial, its_moves in moves {
    invariant every other: Text {
      times_flagged(found.problems, other)
        == times_flagged(of_listed, other)
          + if not _rest.has(other) and is_unaccounted_for(other, records, now) { 1 } else { 0 }
    }

    if not listed.has(serial) and problem_of_unlisted(its_moves, now) is some(problem) {
      found.problems.push((serial, problem))
    }
  }

  found
}

// `margin` is how long after the end of a voyage plan a job still has to be placed.
pub fn make(records: Records, now: Time, margin: Seconds) -> Forecast {
  // Workshop hours change nothing but where the jobs go.
  claim survey(records, now, margin) returns _
  spec surveyed = survey(records, now, margin)
  claim result.keeps(surveyed)
  claim is_permutation(
    result.jobs.map(job => workshops.need_met_by(job)),
    surveyed.requests.map(request => workshops.need_of(request)),
  )

  claim is_permutation(
    result.jobs.map(job => job.outlook.part),
    records.parts.filter(part => standing(part, records, now) is :fitted),
  )

  claim workshops.overfills_no_call(result.jobs)
  claim every job in result.jobs {
    workshops.is_shared_well(job, calls_of(records.ships, job.engine), result.jobs, now)
  }

  claim every workshop in result.workshops { workshops.is_right_total(workshop, result.jobs) }
  claim result.workshops.map(workshop => (workshop.ship, workshop.call))
    == records.ships.flat_map(ship => workshops.limited_calls(ship, ship.calls, now))

  Survey { requests, stored, problems, in_doubt, to_check, unknown_engines, .. } =
    take survey(records, now, margin)
  prove every request in requests {
    workshops.has_right_target(request, now)
      and request.calls.value == calls_of(records.ships, request.engine)
  } by {
    right_request_can_be_booked(request, records, now, margin)
  }

  jobs = workshops.share_out(requests, now)
  proof sharing_keeps_the_parts(jobs, surveyed.requests)
  totals = workshops.add_up(records.ships, jobs, now)
  Forecast { now, jobs, stored, problems, in_doubt, workshops: totals, to_check, unknown_engines }
}

// Whether an engineer has to step in, because a job has no port or no room, a part has no forecast
// or its hours are in doubt.
pub fn Forecast.has_flags(self) -> Bool {
  claim result
    == (@problems.size > 0
      or @in_doubt.size > 0
      or any job in @jobs { job.placement is :no_port(_) | :no_room(_, _) })

  not @problems.is_empty()
    or not @in_doubt.is_empty()
    or @jobs.any(job => job.placement.next_port() is not none)
}
