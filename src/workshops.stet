// Shares out each call's workshop hours among its ship's jobs.
import ./forecast { Job, Ship }
import ./ports { Placement }
import ./units { Seconds, Time }
import ./voyage { Call }

// A call that has a limit. `wanted` is the work of all the jobs whose last choice it is.
pub data Workshop { ship: Text, call: Call, offered: Seconds, booked: Int, held: Int, wanted: Int }

// Seconds of work, by ship and call.
type Tally { work: Map<(Text, Call), Int> = Map() }

fn Tally.at(self, ship: Text, call: Call) -> Int { @work.get((ship, call)) else 0 }

fn Tally.add(edit self, job: Job, call: Call) {
  @work.get_or_insert((job.engine.ship, call), 0) += job.outlook.part.work.length
}

fn Tally.of(jobs: [Job], call_of: fn(Placement) -> Call?) -> Tally {
  var tally = Tally {}
  for job in jobs {
    if call_of(job.placement) is some(call) { tally.add(job, call) }
  }

  tally
}

fn Tally.has_room(self, job: Job, call: Call) -> Bool {
  limit = call.workshop_limit else return true
  job.outlook.part.work.length <= limit - @at(job.engine.ship, call)
}

// Each job in turn gets its last choice that has room.
fn book(edit jobs: List<Job>, now: Time) {
  var booked = Tally {}
  for edit job in jobs {
    last = job.placement.last_choice() else continue
    if not booked.has_room(job, last) {
      (work, due) = (job.outlook.part.work, job.outlook.due_at())
      earlier =
        ports.last_with_room(job.calls.value, work, due, now, call => booked.has_room(job, call))
      job.placement = match earlier {
        some(call) => :at_port(call, last)
        none => :no_room(last, :none_with_room)  // `hold` looks for some later.
      }
    }

    if job.placement is :at_port(call, _) { booked.add(job, call) }
  }
}

// The flagged jobs get what the booked ones have left.
fn hold(edit jobs: List<Job>, now: Time) {
  var given = Tally.of(jobs, placement => placement.booked_at())
  for edit job in jobs {
    if job.placement.next_port() is none { continue }

    work = job.outlook.part.work
    next = ports.next_port(job.calls.value, work, now, call => given.has_room(job, call))
    if next is :held_at(call) { given.add(job, call) }
    job.placement = match job.placement.last_choice() {
      some(last) => :no_room(last, next)
      none => :no_port(next)
    }
  }
}

// The jobs come placed as if no call had a limit, and are returned with the most urgent first.
pub fn share_out(take jobs: List<Job>, now: Time) -> List<Job> {
  jobs.sort_by(job => (job.choices, job.outlook.urgency()))
  book(edit jobs, now)
  jobs.sort_by(job => job.outlook.urgency())
  hold(edit jobs, now)
  jobs
}

// One for each call with a limit whose departure is still ahead.
pub fn add_up(ships: [Ship], jobs: [Job], now: Time) -> List<Workshop> {
  booked = Tally.of(jobs, placement => placement.booked_at())
  held = Tally.of(jobs, placement => placement.held_at())
  wanted = Tally.of(jobs, placement => placement.last_choice())

  var workshops = List<Workshop>()
  for ship in ships {
    for call in ship.calls {
      offered = call.workshop_limit else continue
      if call.stay.end <= now { continue }

      workshops.push(Workshop {
        ship: ship.name,
        call,
        offered,
        booked: booked.at(ship.name, call),
        held: held.at(ship.name, call),
        wanted: wanted.at(ship.name, call),
      })
    }
  }

  workshops
}
