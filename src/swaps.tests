// The part was overhauled at 10, and it's now 100.
fn followed(moves: [Move]) -> Whereabouts { follow(moves, 10, 100) }

fn on(ship: Str) -> EngineId { EngineId { ship, engine: "main" } }
fn fit(at: Time, ship: Str) -> Move { Move { at, engine: on(ship), is_fitting: true } }
fn remove(at: Time, ship: Str) -> Move { Move { at, engine: on(ship), is_fitting: false } }

fn stays(found: Whereabouts, ship: Str) -> List<(Int, Int)> {
  periods = found.fitted.get(on(ship)) else return []
  periods.map(period => (Int(period.start), Int(period.end)))
}

test "a part that was never fitted is in storage" {
  expect followed([]) == Whereabouts { fitted: Map(), now_in: none }
}

test "a part is followed through storage and between ships, in any order and with duplicates" {
  moves = [fit(20, "a"), remove(30, "a"), fit(50, "b"), remove(60, "b"), fit(60, "a"), fit(20, "a")]
  found = followed(if each(true, false) { moves.reversed() } else { copy moves[..] })
  expect stays(found, "a") == [(20, 30), (60, 100)]
  expect stays(found, "b") == [(50, 60)]
  expect found.now_in == on("a")
}

test "only the time since the overhaul counts" {
  found = followed([fit(1, "b"), remove(3, "b"), fit(5, "a"), remove(40, "a")])
  expect stays(found, "a") == [(10, 40)] and stays(found, "b").is_empty()
  expect found.now_in is none
}

test "a part that's taken out and put straight back stays fitted" {
  found = followed([fit(20, "a"), fit(30, "a"), remove(30, "a")])
  expect stays(found, "a") == [(20, 30), (30, 100)] and found.now_in == on("a")
}

test "records that are missing from before the overhaul don't matter" {
  found = followed([remove(1, "c"), fit(2, "b"), fit(10, "a")])
  expect stays(found, "a") == [(10, 100)] and found.fitted.size == 1
}

test "an old removal from another engine is refused until a later record settles it" {
  moves: List<Move> = [fit(2, "a"), remove(5, "b")]
  expect followed(moves) fails :never_removed(Move { at: 2, .. })
  expect followed(moves + [remove(each(4, 6), "a")]) == Whereabouts { fitted: Map(), now_in: none }
  expect followed(moves + [fit(20, "b")]).now_in == on("b")
}

test "records that contradict each other are refused" {
  expect followed([fit(20, "a"), fit(30, "b")]) fails :already_fitted(Move { at: 30, .. })
  expect followed([fit(5, "a"), fit(5, "b")]) fails :already_fitted(Move { at: 5, .. })
  expect followed([remove(30, "a")]) fails :not_fitted(Move { at: 30, .. })
  expect followed([fit(20, "a"), remove(30, "b")]) fails :not_fitted(Move { at: 30, .. })
  expect followed([fit(101, "a")]) fails :in_future(Move { at: 101, .. })
}
