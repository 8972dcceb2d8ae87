// Shares out each call's workshop hours among its ship's jobs.
part workshop_rules, proofs/workshops

import ./forecast { Job, Ship }
import ./ports { Placement }
import ./units { Seconds, Time }
import ./voyage { Call }

// A call that has a limit. `wanted` is the work of all the jobs whose last choice it is.
pub data Workshop { ship: Text, call: Call, offered: Seconds, booked: Int, held: Int, wanted: Int }

// Seconds of work, by ship and call.
type Tally { work: Map<(Text, Call), Int> = Map() }

fn Tally.at(self, ship: Text, call: Call) -> Int { @work.get((ship, call)) else 0 }

fn Tally.add(edit self, job: Job, call: Call) {
  claim every ship: Text, other: Call {
    @at(ship, other)
      == (old self).at(ship, other) + work_if(job.engine.ship == ship and other == call, job)
  }

  @work.get_or_insert((job.engine.ship, call), 0) += job.outlook.part.work.length
}

fn Tally.of(jobs: [Job], call_of: fn(Placement) -> Call?) -> Tally {
  claim every ship: Text, call: Call {
    result.at(ship, call)
      == jobs.sum(job => work_if(job.engine.ship == ship and call_of(job.placement) == call, job))
  }

  var tally = Tally {}
  for i, job in jobs {
    invariant every ship: Text, call: Call {
      tally.at(ship, call) == jobs[..i].sum(
        done => work_if(done.engine.ship == ship and call_of(done.placement) == call, done)
      )
    }

    if call_of(job.placement) is some(call) { tally.add(job, call) }
  }

  tally
}

fn Tally.has_room(self, job: Job, call: Call) -> Bool {
  limit = call.workshop_limit else return true
  job.outlook.part.work.length <= limit - @at(job.engine.ship, call)
}

fn turn(job: Job) -> (Size, (Int, Str)) { (job.choices, job.outlook.urgency()) }

fn in_booking_order(take jobs: List<Job>) -> List<Job> {
  jobs.sort_by(job => turn(job))
  jobs
}

fn by_urgency(take jobs: List<Job>) -> List<Job> {
  jobs.sort_by(job => job.outlook.urgency())
  jobs
}

// Each job in turn gets its last choice that has room.
fn book(take jobs: List<Job>, now: Time) -> List<Job> {
  proved require every job in jobs { awaits_booking(job, now) }

  claim result.map(job => unshared(job)) == (old jobs).map(job => unshared(job))
  claim every job in result { is_booked_well(job, result, now) }
  claim every ship: Text, call: Call { not exceeds(booked_work(result, ship, call), call) }

  var booked = Tally {}
  for i, edit job in jobs {
    invariant every j in 0..i { unshared(jobs[j]) == unshared((old jobs)[j]) }
    invariant every ship: Text, call: Call {
      booked.at(ship, call) == booked_work(jobs[..i], ship, call)
        and not exceeds(booked.at(ship, call), call)
    }

    invariant every done in jobs[..i] { is_booked_well(done, jobs[..i], now) }

    spec earlier_jobs = jobs[..i]
    last = job.placement.last_choice() else continue
    if not booked.has_room(job, last) {
      (work, due) = (job.outlook.part.work, job.outlook.due_at())
      earlier =
        ports.last_with_room(job.calls.value, work, due, now, call => booked.has_room(job, call))
      job.placement = match earlier {
        some(call) => :at_port(call, last)
        none => :no_room(last, :none_with_room)  // `hold` looks for some later.
      }
    }

    if job.placement is :at_port(call, _) { booked.add(job, call) }

    // It's well booked given the earlier jobs, and more work can't undo that.
    prove is_booked_well(job, earlier_jobs, now)
  }

  jobs
}

// The flagged jobs get what the booked ones have left.
fn hold(take jobs: List<Job>, now: Time) -> List<Job> {
  proved require every job in jobs { is_booked_well(job, jobs, now) }
  proved require every ship: Text, call: Call { not exceeds(booked_work(jobs, ship, call), call) }

  claim result.map(job => unshared(job)) == (old jobs).map(job => unshared(job))
  claim every job in result {
    is_booked_well(job, result, now) and is_held_well(job, result, now)
  }

  claim overfills_no_call(result)

  var given = Tally.of(jobs, placement => placement.booked_at())
  for i, edit job in jobs {
    invariant every j in 0..i { is_booked_alike(jobs[j], (old jobs)[j]) }
    invariant every ship: Text, call: Call {
      given.at(ship, call) == booked_work(old jobs, ship, call) + held_work(jobs[..i], ship, call)
        and not exceeds(given.at(ship, call), call)
    }

    invariant every done in jobs[..i] {
      is_held_within(done, call => given.at(done.engine.ship, call), now)
    }

    if job.placement.next_port() is none { continue }

    work = job.outlook.part.work
    next = ports.next_port(job.calls.value, work, now, call => given.has_room(job, call))
    if next is :held_at(call) { given.add(job, call) }
    job.placement = match job.placement.last_choice() {
      some(last) => :no_room(last, next)
      none => :no_port(next)
    }
  }

  proof bookings_are_kept(jobs, old jobs, now)
  jobs
}

// The jobs come placed as if no call had a limit, and are returned with the most urgent first.
pub fn share_out(take jobs: List<Job>, now: Time) -> List<Job> {
  proved require every job in jobs { awaits_booking(job, now) }

  claim is_permutation(result.map(job => unshared(job)), (old jobs).map(job => unshared(job)))
  claim every job in result {
    is_booked_well(job, result, now) and is_held_well(job, result, now)
  }

  claim overfills_no_call(result)

  jobs = in_booking_order(jobs)
  jobs = book(jobs, now)
  spec booked = jobs
  jobs = by_urgency(jobs)
  proof permutation_map(jobs, booked, job => unshared(job))
  proof order_changes_no_booking(jobs, booked, now)
  hold(jobs, now)
}

// One for each call with a limit whose departure is still ahead.
pub fn add_up(ships: [Ship], jobs: [Job], now: Time) -> List<Workshop> {
  claim every workshop in result { is_right_total(workshop, jobs) }
  claim result.map(workshop => (workshop.ship, workshop.call))
    == ships.flat_map(ship => limited_calls(ship, ship.calls, now))

  booked = Tally.of(jobs, placement => placement.booked_at())
  held = Tally.of(jobs, placement => placement.held_at())
  wanted = Tally.of(jobs, placement => placement.last_choice())

  var workshops = List<Workshop>()
  for i, ship in ships {
    invariant every workshop in workshops { is_right_total(workshop, jobs) }
    invariant workshops.map(workshop => (workshop.ship, workshop.call))
      == ships[..i].flat_map(done => limited_calls(done, done.calls, now))

    for j, call in ship.calls {
      invariant every workshop in workshops { is_right_total(workshop, jobs) }
      invariant workshops.map(workshop => (workshop.ship, workshop.call))
        == ships[..i].flat_map(done => limited_calls(done, done.calls, now))
          + limited_calls(ship, ship.calls[..j], now)

      offered = call.workshop_limit else continue
      if call.stay.end <= now { continue }

      workshops.push(Workshop {
        ship: ship.name,
        call,
        offered,
        booked: booked.at(ship.name, call),
        held: held.at(ship.name, call),
        wanted: wanted.at(ship.name, call),
      })
    }
  }

  workshops
}
