// Picks the port call for a job.
import ./units { Seconds, Time }
import ./voyage { Call }

// The overhaul of a `kind` of part, which takes `length`.
pub data Work { kind: Text, length: Seconds }

// Where a job would go if every call had room. Its choices are the suitable calls where work can
// start before its limit, full or not.
pub type Target =
  | last_choice(Call)
  | no_choice
  | after_plan  // The last port before the limit may not be planned yet.

// Where a job goes in the end, once the workshop hours are shared out.
pub type Placement =
  | at_port(Call, moved_from: Call?)  // It's moved if its last choice is too full.
  | no_room(last_choice: Call, NextPort)
  | no_port(NextPort)
  | after_plan

// Where room is held for a job that's flagged.
pub type NextPort = held_at(Call) | none_with_room | none_planned

pub fn Placement.booked_at(self) -> Call? {
  if self is :at_port(call, _) { call } else { none }
}

pub fn Placement.held_at(self) -> Call? {
  if @next_port() is some(:held_at(call)) { call } else { none }
}

pub fn Placement.last_choice(self) -> Call? {
  match self {
    :at_port(call, moved_from) => moved_from else call
    :no_room(last, _) => last
    :no_port(_) | :after_plan => none
  }
}

// It's none unless the job is flagged.
pub fn Placement.next_port(self) -> NextPort? {
  match self {
    :no_room(_, next) | :no_port(next) => next
    :at_port(_, _) | :after_plan => none
  }
}

// A call that's under way only offers the time that's left of it.
fn work_starts(call: Call, now: Time) -> Time { max(call.stay.start, now) }

fn is_suitable(call: Call, work: Work, now: Time) -> Bool {
  call.services.has(work.kind) and work_starts(call, now) + work.length <= call.stay.end
}

fn is_choice(call: Call, work: Work, due: Int, now: Time) -> Bool {
  work_starts(call, now) < due and is_suitable(call, work, now)
}

// The rule in other words, for the claims: the work could be started at `start` and finished before
// the ship leaves, and it's neither in the past nor past the limit.
pub spec fn could_start(call: Call, work: Work, start: Int, now: Int, due: Int) -> Bool {
  call.services.has(work.kind)
    and now <= start < due
    and call.stay.start <= start
    and start + work.length <= call.stay.end
}

// Jobs that are due after this can wait for a longer plan. The margin keeps a job that's due just
// after the last call from missing it.
fn horizon(calls: [Call], now: Time, margin: Seconds) -> Int {
  claim result >= now + margin and every call in calls { result >= call.stay.end + margin }
  claim result == now + margin or any call in calls { result == call.stay.end + margin }

  var plan_end = now
  for call in calls { plan_end = max(plan_end, call.stay.end) }
  plan_end + margin
}

// By arrival. The rest only settles a tie, so that the server's order doesn't.
pub fn place_in_plan(call: Call) -> (Time, Time, Str) {
  (call.stay.start, call.stay.end, call.port[..])
}

// The same order in other words, for the claims.
pub spec fn is_later(call: Call, other: Call) -> Bool {
  if call.stay.start != other.stay.start { return call.stay.start > other.stay.start }
  if call.stay.end != other.stay.end { return call.stay.end > other.stay.end }
  call.port > other.port
}

// A call that's listed twice counts once.
pub fn count_choices(calls: [Call], work: Work, due: Int, now: Time) -> Size {
  var choices = Set<(Time, Time, Str)>()
  for call in calls {
    if is_choice(call, work, due, now) { choices.add(place_in_plan(call)) }
  }

  choices.size
}

// The last of a job's choices that has room.
pub fn last_with_room(
  calls: [Call],
  work: Work,
  due: Int,
  now: Time,
  has_room: fn(Call) -> Bool,
) -> Call? {
  open = calls.filter(call => is_choice(call, work, due, now) and has_room(call))
  open.max_by(call => place_in_plan(call))
}

// The first suitable call that has room, whether or not it's in time.
pub fn next_port(calls: [Call], work: Work, now: Time, has_room: fn(Call) -> Bool) -> NextPort {
  if not calls.any(call => is_suitable(call, work, now)) { return :none_planned }

  open = calls.filter(call => is_suitable(call, work, now) and has_room(call))
  first = open.min_by(call => place_in_plan(call)) else return :none_with_room
  :held_at(first)
}

// The calls may come in any order.
pub fn target(calls: [Call], work: Work, due: Int, now: Time, margin: Seconds) -> Target {
  // The job can be done at the chosen call, and at no later one.
  claim if result is :last_choice(chosen) {
    calls.has(chosen) and could_start(chosen, work, max(chosen.stay.start, now), now, due)
  }

  claim every call in calls {
    every start: Int {
      if could_start(call, work, start, now, due) {
        match result {
          :last_choice(chosen) => not is_later(call, chosen)
          :no_choice => false
          :after_plan => true
        }
      }
    }
  }

  // A job is put off just when it's due more than the margin after now and every departure.
  claim (result is :after_plan)
    == (due > now + margin and calls.all(call => due > call.stay.end + margin))

  if due > horizon(calls, now, margin) { return :after_plan }

  match last_with_room(calls, work, due, now, _ => true) {
    some(call) => :last_choice(call)
    none => :no_choice
  }
}
