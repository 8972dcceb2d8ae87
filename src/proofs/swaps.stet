// Shows that going through the sorted moves one by one comes to the rules in swaps.stet.
part of swaps

pub spec fn comes_before(first: Move, second: Move) -> Bool {
  (first.at, first.is_fitting, first.engine.ship[..], first.engine.engine[..])
    < (second.at, second.is_fitting, second.engine.ship[..], second.engine.engine[..])
}

// `sorted` has each of the moves once, in order.
pub spec fn is_ordering_of(sorted: [Move], moves: [Move]) -> Bool {
  (every move in moves { sorted.has(move) })
    and (every move in sorted { moves.has(move) })
    and every j in 0..sorted.size {
      every i in 0..j { comes_before(sorted[i], sorted[j]) }
    }
}

spec fn fitting_before(sorted: [Move], i: Int) -> Move? {
  if 0 < i <= sorted.size and sorted[i - 1].is_fitting { sorted[i - 1] } else { none }
}

spec fn time_before(sorted: [Move], i: Int) -> Int {
  if 0 < i <= sorted.size { sorted[i - 1].at } else { earliest }
}

// What `follow` tests, which only looks at the move before.
spec fn is_refused(sorted: [Move], i: Int, overhauled: Int, now: Int) -> Bool {
  move = sorted.get(i) else return false
  fitting = fitting_before(sorted, i)
  move.at > now
    or if move.is_fitting {
      fitting is some(earlier) and (move.at > overhauled or earlier.at == move.at)
    } else {
      move.at > overhauled and fitting?.engine != move.engine
    }
}

spec fn are_accepted(sorted: [Move], count: Int, overhauled: Int, now: Int) -> Bool {
  every i in 0..count { not is_refused(sorted, i, overhauled, now) }
}

// Up to move `i`, the part is where the move before left it.
proof fn place_between_moves(sorted: [Move], moves: [Move], i: Int, overhauled: Int, now: Int) {
  require is_ordering_of(sorted, moves) and 0 <= i <= sorted.size
  require are_accepted(sorted, i, overhauled, now)

  claim every engine: EngineId {
    every second: Time {
      if time_before(sorted, i) <= second and (i == sorted.size or second < sorted[i].at) {
        is_in(moves, engine, second) == (fitting_before(sorted, i)?.engine == engine)
      }
    }
  } by {
    place_at(sorted, moves, i, overhauled, now, engine, second)
  }
}

proof fn place_at(
  sorted: [Move],
  moves: [Move],
  i: Int,
  overhauled: Int,
  now: Int,
  engine: EngineId,
  second: Int,
) {
  require is_ordering_of(sorted, moves) and 0 <= i <= sorted.size
  require are_accepted(sorted, i, overhauled, now)
  require (i == 0 or sorted[i - 1].at <= second) and (i == sorted.size or second < sorted[i].at)

  claim is_in(moves, engine, second) == (fitting_before(sorted, i)?.engine == engine)

  prove every j in 0..i - 1 {
    if sorted[j].is_fitting { sorted[j].at < sorted[j + 1].at <= second }
  } by {
    prove not is_refused(sorted, j + 1, overhauled, now)
    prove comes_before(sorted[j], sorted[j + 1])
  }

  prove every j in i..sorted.size { second < sorted[j].at }
  prove every j in 0..i { sorted[j].at <= sorted[i - 1].at }
}

proof fn refused_is_impossible(sorted: [Move], moves: [Move], i: Int, overhauled: Int, now: Int) {
  require is_ordering_of(sorted, moves) and 0 <= i < sorted.size
  require are_accepted(sorted, i, overhauled, now) and is_refused(sorted, i, overhauled, now)

  claim is_impossible(sorted[i], moves, overhauled, now)

  move = sorted[i]
  if move.at > now { return }
  if i == 0 or sorted[i - 1].at < move.at {
    place_at(sorted, moves, i, overhauled, now, move.engine, move.at - 1)
    if move.is_fitting {
      place_at(sorted, moves, i, overhauled, now, sorted[i - 1].engine, move.at - 1)
      prove every other in sorted { other.is_fitting or other.at != move.at }
    }
  } else if not move.is_fitting {
    // It's the second of two removals at once.
    prove comes_before(sorted[i - 1], move)
    prove not is_refused(sorted, i - 1, overhauled, now)
    prove i > 1 and comes_before(sorted[i - 2], sorted[i - 1])
    place_at(sorted, moves, i - 1, overhauled, now, move.engine, move.at - 1)
  } else {
    prove comes_before(sorted[i - 1], move)
  }
}

proof fn accepted_is_possible(sorted: [Move], moves: [Move], i: Int, overhauled: Int, now: Int) {
  require is_ordering_of(sorted, moves) and 0 <= i < sorted.size
  require are_accepted(sorted, sorted.size, overhauled, now)

  claim not is_impossible(sorted[i], moves, overhauled, now)

  move = sorted[i]
  prove not is_refused(sorted, i, overhauled, now)
  prove i == 0 or comes_before(sorted[i - 1], move)
  if move.is_fitting {
    prove every j in 0..sorted.size {
      if j != i and sorted[j].is_fitting { sorted[j].at != move.at }
    } by {
      first = min(i, j)
      prove not is_refused(sorted, first + 1, overhauled, now)
      prove comes_before(sorted[first], sorted[first + 1])
      prove sorted[first].at < sorted[first + 1].at <= sorted[max(i, j)].at
    }

    if move.at > overhauled and (i == 0 or sorted[i - 1].at < move.at) {
      prove every other in moves { not is_in(moves, other.engine, move.at - 1) } by {
        place_at(sorted, moves, i, overhauled, now, other.engine, move.at - 1)
      }
    }
  } else if move.at > overhauled {
    place_at(sorted, moves, i, overhauled, now, move.engine, move.at - 1)
  }
}
