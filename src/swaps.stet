// Follows one part between engines and storage.
import ./units { Period, Time }

// An engine's name is only unique within its ship.
pub data EngineId { ship: Text, engine: Text }

pub EngineId is Ordered

// One side of a swap: the part went into this engine, or came out of it.
pub data Move { at: Time, engine: EngineId, is_fitting: Bool }

// `fitted` has the periods spent in each engine since the last overhaul. `now_in` is none for a
// part in storage.
pub data Whereabouts { fitted: Map<EngineId, List<Period>>, now_in: EngineId? }

// A record that leaves it unknown where the part has been.
pub type Conflict = already_fitted(Move) | not_fitted(Move) | in_future(Move)

// Removals come before fittings at the same time, since a part can go straight to another engine.
pub fn in_order(moves: [Move]) -> List<Move> {
  var sorted = moves.sorted_by(move => {
    (move.at, move.is_fitting, move.engine.ship[..], move.engine.engine[..])
  })

  sorted.dedup()
  sorted
}

fn Whereabouts.add_stay(edit self, fitting: Move, end: Time, overhauled: Time) {
  start = max(fitting.at, overhauled)
  if start < end {
    @fitted.get_or_insert(fitting.engine, []).push(Period { start, end })
  }
}

// The moves may come in any order. Those up to the overhaul only say where the part was then, so a
// record that's missing from that far back does no harm.
pub fn follow(moves: [Move], overhauled: Time, now: Time) -> Whereabouts {
  var found = Whereabouts { fitted: Map(), now_in: none }
  var fitting: Move? = none

  for move in in_order(moves) {
    if move.at > now { fail Conflict.in_future(move) }

    is_recent = move.at > overhauled
    if move.is_fitting {
      if fitting is some(earlier) and (is_recent or earlier.at == move.at) {
        fail Conflict.already_fitted(move)
      }

      fitting = move
    } else {
      if is_recent and fitting?.engine != move.engine { fail Conflict.not_fitted(move) }
      if fitting is some(earlier) { found.add_stay(earlier, move.at, overhauled) }
      fitting = none
    }
  }

  if fitting is some(current) {
    found.add_stay(current, now, overhauled)
    found.now_in = current.engine
  }

  found
}
