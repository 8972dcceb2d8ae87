// Shows that going through the sorted moves one by one comes to the rules in swaps.stet.
part of swaps

pub spec fn comes_before(first: Move, second: Move) -> Bool {
  (first.at, first.is_fitting, first.engine.ship[..], first.engine.engine[..])
    < (second.at, second.is_fitting, second.engine.ship[..], second.engine.engine[..])
}

// `sorted` has each of the moves once, in order.
pub spec fn is_ordering_of(sorted: [Move], moves: [Move]) -> Bool {
  (every move in moves { sorted.has(move) })
    and (every move in sorted { moves.has(move) })
    and every j in 0..sorted.size {
      every i in 0..j { comes_before(sorted[i], sorted[j]) }
    }
}

spec fn fitting_before(sorted: [Move], i: Int) -> Move? {
  if 0 < i <= sorted.size and sorted[i - 1].is_fitting { sorted[i - 1] } else { none }
}

spec fn time_before(sorted: [Move], i: Int) -> Int {
  if 0 < i <= sorted.size { sorted[i - 1].at } else { earliest }
}

// What `follow` tests, which only looks at the move before.
spec fn is_refused(sorted: [Move], i: Int, overhauled: Int, now: Int) -> Bool {
  move = sorted.get(i) else return false
  fitting = fitting_before(sorted, i)
  move.at > now
    or if move.is_fitting {
      fitting is some(earlier) and (move.at > overhauled or earlier.at == move.at)
    } else {
      move.at > overhauled and fitting?.engine != move.engine
    }
}

spec fn are_accepted(sorted: [Move], count: Int, overhauled: Int, now: Int) -> Bool {
  every i in 0..count { not is_refused(sorted, i, overhauled, now) }
}

// Up to move `i`, the part is where the move before left it.
proof fn place_between_moves(sorted: [Move], moves: [Move], i: Int, overhauled: Int, now: Int) {
  require is_ordering_of(sorted, moves) and 0 <= i <= sorted.size
  require are_accepted(sorted, i, overhauled, now)

  claim every engine: EngineId {
    every second: Time {
      if time_before(sorted, i) <= second and (i == sorted.size or second < sorted[i].at) {
        is_in(moves, engine, second) == (fitting_before(sorted, i)?.engine == engine)
      }
    }
  }
}

proof fn refused_is_impossible(sorted: [Move], moves: [Move], i: Int, overhauled: Int, now: Int) {
  require is_ordering_of(sorted, moves) and 0 <= i < sorted.size
  require are_accepted(sorted, i, overhauled, now) and is_refused(sorted, i, overhauled, now)

  claim is_impossible(sorted[i], moves, overhauled, now)
}

proof fn accepted_is_possible(sorted: [Move], moves: [Move], i: Int, overhauled: Int, now: Int) {
  require is_ordering_of(sorted, moves) and 0 <= i < sorted.size
  require are_accepted(sorted, sorted.size, overhauled, now)

  claim not is_impossible(sorted[i], moves, overhauled, now)
}
