// Shares out each call's workshop hours among its ship's jobs.
part workshop_rules, proofs/workshops

import ./forecast { Job, Outlook, Ship }
import ./ports { NextPort, Placement, Target }
import ./swaps { EngineId }
import ./units { Seconds, Time }
import ./voyage { Call }

// A job before it's booked.
pub data Request {
  outlook: Outlook,
  engine: EngineId,
  last_read: Time?,
  calls: Frozen<List<Call>>,  // its ship's voyage plan
  choices: Size,              // how many of those calls could take it in time, full or not
  target: Target,
}

// `call` is none if the job got none of its choices, or has none.
data Booking { request: Request, call: Call? }

// A call that has a limit. `wanted` is the work of all the jobs whose last choice it is.
pub data Workshop { ship: Text, call: Call, offered: Seconds, booked: Int, held: Int, wanted: Int }

// Seconds of work, by ship and call.
type Tally { work: Map<(Text, Call), Int> = Map() }

fn Tally.at(self, ship: Text, call: Call) -> Int { @work.get((ship, call)) else 0 }

fn Tally.add(edit self, ship: Text, call: Call, length: Seconds) {
  claim every any_ship: Text, any_call: Call {
    @at(any_ship, any_call)
      == (old self).at(any_ship, any_call)
        + if any_ship == ship and any_call == call { length } else { 0 }
  }

  @work.get_or_insert((ship, call), 0) += length
}

fn Tally.of(jobs: [Job], call_of: fn(Placement) -> Call?) -> Tally {
  claim every ship: Text, call: Call {
    result.at(ship, call)
      == jobs.sum(job => work_if(job.engine.ship == ship and call_of(job.placement) == call, job))
  }

  var tally = Tally {}
  for i, job in jobs {
    invariant every ship: Text, call: Call {
      tally.at(ship, call) == jobs[..i].sum(
        done => work_if(done.engine.ship == ship and call_of(done.placement) == call, done)
      )
    }

    if call_of(job.placement) is some(call) {
      tally.add(job.engine.ship, call, job.outlook.part.work.length)
    }
  }

  tally
}

fn Tally.has_room(self, request: Request, call: Call) -> Bool {
  limit = call.workshop_limit else return true
  request.outlook.part.work.length <= limit - @at(request.engine.ship, call)
}

fn Tally.give(edit self, request: Request, call: Call) {
  @add(request.engine.ship, call, request.outlook.part.work.length)
}

fn turn(request: Request) -> (Size, (Int, Str)) { (request.choices, request.outlook.urgency()) }

fn in_booking_order(take requests: List<Request>) -> List<Request> {
  requests.sort_by(request => turn(request))
  requests
}

fn by_urgency(take bookings: List<Booking>) -> List<Booking> {
  bookings.sort_by(booking => booking.request.outlook.urgency())
  bookings
}

// The job's last choice that has room.
fn choose(request: Request, given: Tally, now: Time) -> Call? {
  proved require has_right_target(request, now)

  claim is_good_choice(request, result, call => given.at(request.engine.ship, call), now)
  claim if result is some(call) { given.has_room(request, call) }

  :last_choice(last) = request.target else return none
  if given.has_room(request, last) { return last }

  (work, due) = (request.outlook.part.work, request.outlook.due_at())
  ports.last_with_room(request.calls.value, work, due, now, call => given.has_room(request, call))
}

// Books each job in turn, and adds its work to `given`.
fn book(take requests: List<Request>, edit given: Tally, now: Time) -> List<Booking> {
  proved require every request in requests { has_right_target(request, now) }
  proved require every ship: Text, call: Call { given.at(ship, call) == 0 }

  claim result.map(booking => booking.request) == old requests
  claim are_booked_well(result, given, now)

  var bookings = List<Booking>()
  for i, request in take requests {
    invariant bookings.map(booking => booking.request) == (old requests)[..i]
    invariant are_booked_well(bookings, given, now)

    call = choose(request, given, now)
    if call is some(chosen) { given.give(request, chosen) }
    bookings.push(Booking { request, call })
  }

  bookings
}

// Holds room for a flagged job, at its first suitable call that has some left.
fn hold(request: Request, edit given: Tally, now: Time) -> NextPort {
  work = request.outlook.part.work
  next = ports.next_port(request.calls.value, work, now, call => given.has_room(request, call))
  if next is :held_at(call) { given.give(request, call) }
  next
}

fn place(booking: Booking, edit given: Tally, now: Time) -> Placement {
  match (booking.request.target, booking.call) {
    (:last_choice(last), some(call)) => :at_port(call, if call == last { none } else { last })
    (:last_choice(last), none) => :no_room(last, hold(booking.request, edit given, now))
    (:no_choice, _) => :no_port(hold(booking.request, edit given, now))
    (:after_plan, _) => :after_plan
  }
}

// Gives each job its final placement. The flagged ones get what the booked ones have left.
fn place_all(take bookings: List<Booking>, take given: Tally, now: Time) -> List<Job> {
  proved require are_booked_well(bookings, given, now)

  claim result.size == (old bookings).size
  claim every i, job in result { comes_of(job, (old bookings)[i]) }
  claim every i, job in result {
    is_shared_well(job, (old bookings)[i].request.calls.value, result, now)
  }

  claim overfills_no_call(result)

  var jobs = List<Job>()
  for i, booking in take bookings {
    invariant jobs.size == i and every j, job in jobs { comes_of(job, (old bookings)[j]) }
    invariant every ship: Text, call: Call {
      given.at(ship, call) == (old given).at(ship, call) + held_work(jobs, ship, call)
        and not exceeds(given.at(ship, call), call)
    }

    invariant every j, job in jobs {
      calls = (old bookings)[j].request.calls.value
      is_held_within(job, calls, call => given.at(job.engine.ship, call), now)
    }

    placement = place(booking, edit given, now)
    Request { outlook, engine, last_read, .. } = take booking.request
    jobs.push(Job { outlook, engine, last_read, placement })
  }

  proof bookings_are_kept(jobs, old bookings, old given, now)
  jobs
}

// The jobs are returned with the most urgent first.
pub fn share_out(take requests: List<Request>, now: Time) -> List<Job> {
  proved require every request in requests { has_right_target(request, now) }

  claim is_permutation(
    result.map(job => need_met_by(job)),
    (old requests).map(request => need_of(request)),
  )
  claim every job in result {
    any request in old requests {
      need_met_by(job) == need_of(request) and is_shared_well(job, request.calls.value, result, now)
    }
  }

  claim overfills_no_call(result)

  var given = Tally {}
  var bookings = book(in_booking_order(requests), edit given, now)
  spec in_turn = bookings
  bookings = by_urgency(bookings)
  spec urgent_first = bookings
  jobs = place_all(bookings, given, now)
  proof needs_are_kept(jobs, urgent_first, in_turn, old requests)
  jobs
}

// One for each call with a limit whose departure is still ahead.
pub fn add_up(ships: [Ship], jobs: [Job], now: Time) -> List<Workshop> {
  claim every workshop in result { is_right_total(workshop, jobs) }
  claim result.map(workshop => (workshop.ship, workshop.call))
    == ships.flat_map(ship => limited_calls(ship, ship.calls, now))

  booked = Tally.of(jobs, placement => placement.booked_at())
  held = Tally.of(jobs, placement => placement.held_at())
  wanted = Tally.of(jobs, placement => placement.last_choice())

  var workshops = List<Workshop>()
  for i, ship in ships {
    invariant every workshop in workshops { is_right_total(workshop, jobs) }
    invariant workshops.map(workshop => (workshop.ship, workshop.call))
      == ships[..i].flat_map(done => limited_calls(done, done.calls, now))

    for j, call in ship.calls {
      invariant every workshop in workshops { is_right_total(workshop, jobs) }
      invariant workshops.map(workshop => (workshop.ship, workshop.call))
        == ships[..i].flat_map(done => limited_calls(done, done.calls, now))
          + limited_calls(ship, ship.calls[..j], now)

      offered = call.workshop_limit else continue
      if call.stay.end <= now { continue }

      workshops.push(Workshop {
        ship: ship.name,
        call,
        offered,
        booked: booked.at(ship.name, call),
        held: held.at(ship.name, call),
        wanted: wanted.at(ship.name, call),
      })
    }
  }

  workshops
}
