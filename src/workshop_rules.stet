// What the sharing out has to come to. This is for the claims, and is never run.
part of workshops

// ## The work at a call

pub spec fn booked_work(jobs: [Job], ship: Text, call: Call) -> Int {
  jobs.sum(
    job => work_if(job.engine.ship == ship and job.placement is :at_port(at, _) and at == call, job)
  )
}

pub spec fn held_work(jobs: [Job], ship: Text, call: Call) -> Int {
  jobs.sum(job => work_if(job.engine.ship == ship and is_held_at(job.placement, call), job))
}

pub spec fn wanted_work(jobs: [Job], ship: Text, call: Call) -> Int {
  jobs.sum(job => work_if(job.engine.ship == ship and job.placement.last_choice() == call, job))
}

pub spec fn work_if(counts: Bool, job: Job) -> Int {
  if counts { job.outlook.part.work.length } else { 0 }
}

pub spec fn is_held_at(placement: Placement, call: Call) -> Bool {
  placement is :no_room(_, :held_at(at)) | :no_port(:held_at(at)) and at == call
}

pub spec fn exceeds(work: Int, call: Call) -> Bool {
  call.workshop_limit is some(limit) and work > limit
}

pub spec fn overfills_no_call(jobs: [Job]) -> Bool {
  every ship: Text, call: Call {
    not exceeds(booked_work(jobs, ship, call) + held_work(jobs, ship, call), call)
  }
}

// ## Where a job goes

pub spec fn is_choice_of(job: Job, call: Call, now: Time) -> Bool {
  ports.could_start(
    call,
    job.outlook.part.work,
    max(call.stay.start, now),
    now,
    job.outlook.due_at(),
  )
}

pub spec fn suits(job: Job, call: Call, now: Time) -> Bool {
  start = max(call.stay.start, now)
  ports.could_start(call, job.outlook.part.work, start, now, start + 1)
}

// Held work is left out, so a late job is never the reason.
pub spec fn is_too_full(call: Call, job: Job, jobs: [Job]) -> Bool {
  exceeds(booked_work(jobs, job.engine.ship, call) + job.outlook.part.work.length, call)
}

// The job is at one of its choices, and no later one has room for it. Or it's flagged for room, and
// none has.
pub spec fn is_booked_well(job: Job, jobs: [Job], now: Time) -> Bool {
  (if job.placement is :at_port(chosen, moved_from) {
    job.calls.value.has(chosen)
      and is_choice_of(job, chosen, now)
      and if moved_from is some(last) {
        last != chosen and is_too_full(last, job, jobs)
      } else {
        true
      }
  } else {
    true
  })
    and every call in job.calls.value {
      not is_passed_over(job, call, now) or is_too_full(call, job, jobs)
    }
}

pub spec fn is_passed_over(job: Job, call: Call, now: Time) -> Bool {
  is_choice_of(job, call, now) and match job.placement {
    :at_port(chosen, _) => ports.is_later(call, chosen)
    :no_room(_, _) => true
    :no_port(_) | :after_plan => false
  }
}

// A flagged job is held at a suitable call, and no earlier one has room for it. Failing that, it's
// told rightly whether any call is suitable.
pub spec fn is_held_well(job: Job, jobs: [Job], now: Time) -> Bool {
  ship = job.engine.ship
  is_held_within(job, call => booked_work(jobs, ship, call) + held_work(jobs, ship, call), now)
}

// `given` is the work that each of its ship's calls has.
pub spec fn is_held_within(job: Job, given: fn(Call) -> Int, now: Time) -> Bool {
  next = job.placement.next_port() else return true
  (next is :none_planned) == (not any call in job.calls.value { suits(job, call, now) })
    and (next is not :held_at(_)
      or any call in job.calls.value { is_held_at(job.placement, call) and suits(job, call, now) })
    and every call in job.calls.value {
      not suits(job, call, now)
        or (next is :held_at(held) and not ports.is_later(held, call))
        or exceeds(given(call) + job.outlook.part.work.length, call)
    }
}

// ## The totals

pub spec fn limited_calls(ship: Ship, among: [Call], now: Time) -> [(Text, Call)] {
  among
    .filter(call => call.workshop_limit is not none and now < call.stay.end)
    .map(call => (ship.name, call))
}

pub spec fn is_right_total(workshop: Workshop, jobs: [Job]) -> Bool {
  workshop.call.workshop_limit == workshop.offered
    and workshop.booked == booked_work(jobs, workshop.ship, workshop.call)
    and workshop.held == held_work(jobs, workshop.ship, workshop.call)
    and workshop.wanted == wanted_work(jobs, workshop.ship, workshop.call)
}

// ## What stays the same

// The job without what the sharing out decides: whether it's moved or flagged for room, and where
// it's held.
pub spec fn unshared(job: Job) -> Job {
  placement: Placement = match job.placement {
    :at_port(last, none) | :at_port(_, some(last)) | :no_room(last, _) => :at_port(last, none)
    :no_port(_) => :no_port(:none_planned)
    :after_plan => :after_plan
  }

  Job { ..job, placement }
}

// It's where `ports.place` puts it.
pub spec fn awaits_booking(job: Job, now: Time) -> Bool {
  match job.placement {
    :at_port(last, moved_from) => moved_from is none
      and job.calls.value.has(last)
      and is_choice_of(job, last, now)
      and every call in job.calls.value { not is_passed_over(job, call, now) }
    :no_room(_, _) => false
    :no_port(_) | :after_plan => true
  }
}

// ## What makes no difference

pub spec fn are_distinct(jobs: [Job]) -> Bool {
  every j in 0..jobs.size {
    every i in 0..j { jobs[i].outlook.part.serial != jobs[j].outlook.part.serial }
  }
}

pub proof fn order_is_ignored(jobs: [Job], others: [Job], now: Time) {
  require are_distinct(jobs) and are_distinct(others)
  require (every job in jobs { others.has(job) }) and every job in others { jobs.has(job) }
  require every job in jobs { awaits_booking(job, now) }

  claim if share_out(jobs, now) returns shared {
    if share_out(others, now) returns other { shared == other }
  }

  has_one_booking_order(jobs, others)
}
