// Follows one part between engines and storage.
part proofs/swaps

import ./units { Period, Time, earliest, times_covered }

// An engine's name is only unique within its ship.
pub data EngineId { ship: Text, engine: Text }

pub EngineId is Ordered

// One side of a swap: the part went into this engine, or came out of it.
pub data Move { at: Time, engine: EngineId, is_fitting: Bool }

// `fitted` has the periods spent in each engine since the last overhaul. `now_in` is none for a
// part in storage.
pub data Whereabouts { fitted: Map<EngineId, List<Period>>, now_in: EngineId? }

// A record that leaves it unknown where the part has been.
pub type Conflict =
  | already_fitted(Move)
  | not_fitted(Move)
  | never_removed(Move)  // The part was fitted, and has since only been removed from elsewhere.
  | in_future(Move)

// ## The rules, which say nothing of the records' order

// The part was fitted to the engine, and hasn't been moved since.
pub spec fn is_in(moves: [Move], engine: EngineId, second: Int) -> Bool {
  any fitting in moves {
    fitting.is_fitting
      and fitting.engine == engine
      and fitting.at <= second
      and every move in moves { not (fitting.at < move.at <= second) }
  }
}

// The move is in the future, or puts the part in two engines at once. Or, since the overhaul, it
// fits a part that's already fitted, or removes one from where it isn't.
pub spec fn is_impossible(move: Move, moves: [Move], overhauled: Int, now: Int) -> Bool {
  if move.at > now { return true }
  if not move.is_fitting {
    return move.at > overhauled and not is_in(moves, move.engine, move.at - 1)
  }

  is_doubled = any other in moves { other.is_fitting and other.at == move.at and other != move }
  was_fitted = any other in moves { is_in(moves, other.engine, move.at - 1) }
  is_removed = any other in moves { not other.is_fitting and other.at == move.at }
  is_doubled or (move.at > overhauled and was_fitted and not is_removed)
}

// Each time that the part was fitted, it was later removed from that engine, or fitted again.
pub spec fn was_taken_out(moves: [Move]) -> Bool {
  every fitting in moves {
    not fitting.is_fitting or any move in moves {
      move.at > fitting.at and (move.is_fitting or move.engine == fitting.engine)
    }
  }
}

// The part is in no engine, and yet it hasn't come out of its last one.
pub spec fn is_mislaid(moves: [Move], now: Int) -> Bool {
  not was_taken_out(moves) and every move in moves { not is_in(moves, move.engine, now) }
}

pub spec fn Whereabouts.stays_in(self, engine: EngineId) -> [Period] { @fitted.get(engine) else [] }

// Each second that the part has spent in an engine since its overhaul is in just one of its stays
// there, and no other second is.
pub spec fn Whereabouts.accounts_for(self, moves: [Move], overhauled: Int, end: Int) -> Bool {
  every engine: EngineId {
    every second: Time {
      times_covered(@stays_in(engine), second)
        == if overhauled <= second < end and is_in(moves, engine, second) { 1 } else { 0 }
    }
  }
}

// ## Following a part

// Removals come before fittings at the same time, since a part can go straight to another engine.
pub fn in_order(moves: [Move]) -> List<Move> {
  claim is_ordering_of(result, moves)

  var sorted = moves.sorted_by(move => {
    (move.at, move.is_fitting, move.engine.ship[..], move.engine.engine[..])
  })

  sorted.dedup()
  sorted
}

// The part's last fitting, unless it has since been removed from that engine.
pub fn open_fitting(moves: [Move]) -> Move? {
  claim (result is none) == was_taken_out(moves)

  fittings = in_order(moves).filter(move => move.is_fitting)
  last = try fittings.last()
  prove every move in moves { not move.is_fitting or move.at <= last.at }

  fittings.last_where(fitting => {
    fitting.at == last.at and moves.all(move => move.at <= last.at or move.engine != fitting.engine)
  })
}

fn Whereabouts.add_stay(edit self, fitting: Move, end: Time, overhauled: Time) {
  start = max(fitting.at, overhauled)
  if start < end {
    @fitted.get_or_insert(fitting.engine, []).push(Period { start, end })
  }
}

// The moves may come in any order. Those up to the overhaul only say where the part was then, so a
// record that's missing from that far back does no harm, unless it's the last removal.
pub fn follow(moves: [Move], overhauled: Time, now: Time) -> Whereabouts {
  claim fails
    == (is_mislaid(moves, now) or any move in moves { is_impossible(move, moves, overhauled, now) })
  claim if succeeds { result.accounts_for(moves, overhauled, now) }
  claim if succeeds {
    every engine: EngineId { (result.now_in == engine) == is_in(moves, engine, now) }
  }

  var found = Whereabouts { fitted: Map(), now_in: none }
  var fitting: Move? = none

  sorted = in_order(moves)
  for i, move in sorted {
    // The stays so far are complete up to the move before.
    invariant fitting == fitting_before(sorted, i) and found.now_in is none
    invariant are_accepted(sorted, i, overhauled, now)
    invariant found.accounts_for(moves, overhauled, time_before(sorted, i))

    proof place_between_moves(sorted, moves, i, overhauled, now)
    prove if is_refused(sorted, i, overhauled, now) {
      any other in moves { is_impossible(other, moves, overhauled, now) }
    } by {
      refused_is_impossible(sorted, moves, i, overhauled, now)
    }

    if move.at > now { fail Conflict.in_future(move) }

    is_recent = move.at > overhauled
    if move.is_fitting {
      if fitting is some(earlier) and (is_recent or earlier.at == move.at) {
        fail Conflict.already_fitted(move)
      }

      fitting = move
    } else {
      if is_recent and fitting?.engine != move.engine { fail Conflict.not_fitted(move) }
      if fitting is some(earlier) { found.add_stay(earlier, move.at, overhauled) }
      fitting = none
    }
  }

  proof place_between_moves(sorted, moves, sorted.size, overhauled, now)
  prove every i in 0..sorted.size { not is_impossible(sorted[i], moves, overhauled, now) } by {
    accepted_is_possible(sorted, moves, i, overhauled, now)
  }

  if fitting is some(current) {
    found.add_stay(current, now, overhauled)
    found.now_in = current.engine
  } else if open_fitting(moves) is some(last) {
    fail Conflict.never_removed(last)
  }

  found
}
