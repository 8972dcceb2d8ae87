// Lemmas for the claims about the whole forecast.
part of forecast

spec fn is_tracked(found: Tracked?, listed: (Engine, List<Call>)?, now: Time) -> Bool {
  (engine, calls) = listed else return found is none
  found is some(tracked)
    and tracked.calls == calls
    and tracked.history.spans == measured(engine.readings, now)
    and tracked.history.last_read == relied_on(engine.readings, now).last()?.at
    and voyage.schedule(calls, engine.duty, now) returns _
    and tracked.schedule == voyage.schedule(calls, engine.duty, now)
}

spec fn are_tracked(engines: Map<EngineId, Tracked>, ships: [Ship], now: Time) -> Bool {
  every id: EngineId { is_tracked(engines.get(id), look_up(ships, id), now) }
}

proof fn engines_add_up(
  found: Whereabouts,
  engines: Map<EngineId, Tracked>,
  part: Part,
  records: Records,
  now: Time,
) {
  spec moves = moves_of(records.swaps, part.serial)

  require found.accounts_for(moves, part.overhauled, now)
    and are_tracked(engines, records.ships, now)

  claim highest_age(part, records, now) == found.fitted.entry_list().sum(entry => {
    wear.allowance(engines.get(entry.key)?.history.spans else measured([], now), entry.value)
  })

  prove every id: EngineId {
    hours_in(id, part, records, now)
        == wear.allowance(measured(readings_of(records.ships, id), now), found.stays_in(id))
      and (hours_in(id, part, records, now) == 0
        or (found.fitted.has(id) and engines_of(moves).has(id)))
  } by {
    stays_give_hours(found, id, part, records, now)
  }

  sums_agree(engines_of(moves), found.fitted.keys(), id => hours_in(id, part, records, now))
  prove highest_age(part, records, now)
    == found.fitted.entry_list().sum(entry => hours_in(entry.key, part, records, now))
  prove every entry in found.fitted.entry_list() {
    wear.allowance(engines.get(entry.key)?.history.spans else measured([], now), entry.value)
      == hours_in(entry.key, part, records, now)
  } by {
    prove is_tracked(engines.get(entry.key), look_up(records.ships, entry.key), now)
    prove found.stays_in(entry.key) == entry.value
  }
}

proof fn stays_give_hours(
  found: Whereabouts,
  id: EngineId,
  part: Part,
  records: Records,
  now: Time,
) {
  spec moves = moves_of(records.swaps, part.serial)
  spec spans = measured(readings_of(records.ships, id), now)

  require found.accounts_for(moves, part.overhauled, now)

  claim hours_in(id, part, records, now) == wear.allowance(spans, found.stays_in(id))
  claim hours_in(id, part, records, now) == 0
    or (found.fitted.has(id) and engines_of(moves).has(id))

  fitted = stays(moves, id, part.overhauled, now)
  wear.same_seconds_same_allowance(spans, found.stays_in(id), fitted)
  prove wear.allowance(spans, []) == 0
  if not engines_of(moves).has(id) {
    prove every second: Time { not is_in(moves, id, second) }
    wear.same_seconds_same_allowance(spans, [], fitted)
  }
}

// Two lists with no repeats have the same sum, if what only one of them has counts for nothing.
proof fn sums_agree(ids: [EngineId], others: [EngineId], term: fn(EngineId) -> Int) {
  require every j in 0..ids.size {
    every i in 0..j { ids[i] != ids[j] }
  }

  require every j in 0..others.size {
    every i in 0..j { others[i] != others[j] }
  }

  require every id in ids { others.has(id) or term(id) == 0 }
  require every id in others { ids.has(id) or term(id) == 0 }

  claim ids.sum(term) == others.sum(term)
  decreases ids.size

  if ids.last() is some(last) {
    if others.find(last) is some(at) {
      sums_agree(ids[..ids.size - 1], others.without(at), term)
    } else {
      sums_agree(ids[..ids.size - 1], others, term)
    }
  }
}
