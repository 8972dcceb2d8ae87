// What the sharing out has to come to. This is for the claims, and is never run.
part of workshops

// ## The work at a call

pub spec fn booked_work(jobs: [Job], ship: Text, call: Call) -> Int {
  jobs.sum(
    job => work_if(job.engine.ship == ship and job.placement is :at_port(at, _) and at == call, job)
  )
}

pub spec fn held_work(jobs: [Job], ship: Text, call: Call) -> Int {
  jobs.sum(job => work_if(job.engine.ship == ship and is_held_at(job.placement, call), job))
}

pub spec fn wanted_work(jobs: [Job], ship: Text, call: Call) -> Int {
  jobs.sum(job => work_if(job.engine.ship == ship and job.placement.last_choice() == call, job))
}

pub spec fn work_if(counts: Bool, job: Job) -> Int {
  if counts { job.outlook.part.work.length } else { 0 }
}

pub spec fn is_held_at(placement: Placement, call: Call) -> Bool {
  placement is :no_room(_, :held_at(at)) | :no_port(:held_at(at)) and at == call
}

pub spec fn exceeds(work: Int, call: Call) -> Bool {
  call.workshop_limit is some(limit) and work > limit
}

pub spec fn overfills_no_call(jobs: [Job]) -> Bool {
  every ship: Text, call: Call {
    not exceeds(booked_work(jobs, ship, call) + held_work(jobs, ship, call), call)
  }
}

// ## Where a job goes

pub spec fn is_choice_of(outlook: Outlook, call: Call, now: Time) -> Bool {
  ports.could_start(call, outlook.part.work, max(call.stay.start, now), now, outlook.due_at())
}

pub spec fn suits(job: Job, call: Call, now: Time) -> Bool {
  start = max(call.stay.start, now)
  ports.could_start(call, job.outlook.part.work, start, now, start + 1)
}

// `calls` is the voyage plan of the job's ship.
pub spec fn is_shared_well(job: Job, calls: [Call], jobs: [Job], now: Time) -> Bool {
  is_booked_well(job, calls, jobs, now) and is_held_well(job, calls, jobs, now)
}

// Held work is left out, so a late job is never the reason.
pub spec fn is_too_full(call: Call, job: Job, jobs: [Job]) -> Bool {
  exceeds(booked_work(jobs, job.engine.ship, call) + job.outlook.part.work.length, call)
}

// The job is at one of its choices, and no later one has room for it. Or it's flagged for room, and
// none has.
pub spec fn is_booked_well(job: Job, calls: [Call], jobs: [Job], now: Time) -> Bool {
  (if job.placement is :at_port(chosen, moved_from) {
    calls.has(chosen)
      and is_choice_of(job.outlook, chosen, now)
      and if moved_from is some(last) {
        last != chosen and is_too_full(last, job, jobs)
      } else {
        true
      }
  } else {
    true
  })
    and every call in calls {
      not is_passed_over(job, call, now) or is_too_full(call, job, jobs)
    }
}

pub spec fn is_passed_over(job: Job, call: Call, now: Time) -> Bool {
  is_choice_of(job.outlook, call, now) and match job.placement {
    :at_port(chosen, _) => ports.is_later(call, chosen)
    :no_room(_, _) => true
    :no_port(_) | :after_plan => false
  }
}

// A flagged job is held at a suitable call, and no earlier one has room for it. Failing that, it's
// told rightly whether any call is suitable.
pub spec fn is_held_well(job: Job, calls: [Call], jobs: [Job], now: Time) -> Bool {
  ship = job.engine.ship
  is_held_within(
    job,
    calls,
    call => booked_work(jobs, ship, call) + held_work(jobs, ship, call),
    now,
  )
}

// `given` is the work that each of its ship's calls has.
pub spec fn is_held_within(job: Job, calls: [Call], given: fn(Call) -> Int, now: Time) -> Bool {
  next = job.placement.next_port() else return true
  (next is :none_planned) == (not any call in calls { suits(job, call, now) })
    and (next is not :held_at(_)
      or any call in calls { is_held_at(job.placement, call) and suits(job, call, now) })
    and every call in calls {
      not suits(job, call, now)
        or (next is :held_at(held) and not ports.is_later(held, call))
        or exceeds(given(call) + job.outlook.part.work.length, call)
    }
}

// ## The totals

pub spec fn limited_calls(ship: Ship, among: [Call], now: Time) -> [(Text, Call)] {
  among
    .filter(call => call.workshop_limit is not none and now < call.stay.end)
    .map(call => (ship.name, call))
}

pub spec fn is_right_total(workshop: Workshop, jobs: [Job]) -> Bool {
  workshop.call.workshop_limit == workshop.offered
    and workshop.booked == booked_work(jobs, workshop.ship, workshop.call)
    and workshop.held == held_work(jobs, workshop.ship, workshop.call)
    and workshop.wanted == wanted_work(jobs, workshop.ship, workshop.call)
}

// ## What stays the same

// All that the sharing out has no say in: everything but whether a job is moved or flagged for
// room, and where it's held.
pub spec data Need { outlook: Outlook, engine: EngineId, last_read: Time?, target: Target }

pub spec fn need_of(request: Request) -> Need {
  Need {
    outlook: request.outlook,
    engine: request.engine,
    last_read: request.last_read,
    target: request.target,
  }
}

pub spec fn need_met_by(job: Job) -> Need {
  target: Target = match job.placement {
    :at_port(last, none) | :at_port(_, some(last)) | :no_room(last, _) => :last_choice(last)
    :no_port(_) => :no_choice
    :after_plan => :after_plan
  }

  Need { outlook: job.outlook, engine: job.engine, last_read: job.last_read, target }
}

// What's called its last choice really is.
pub spec fn has_right_target(request: Request, now: Time) -> Bool {
  :last_choice(last) = request.target else return true
  request.calls.value.has(last)
    and is_choice_of(request.outlook, last, now)
    and every call in request.calls.value {
      not (is_choice_of(request.outlook, call, now) and ports.is_later(call, last))
    }
}

// ## What makes no difference

pub spec fn are_distinct(requests: [Request]) -> Bool {
  every j in 0..requests.size {
    every i in 0..j {
      requests[i].outlook.part.serial != requests[j].outlook.part.serial
    }
  }
}

pub proof fn order_is_ignored(requests: [Request], others: [Request], now: Time) {
  require are_distinct(requests) and are_distinct(others)
  require every request in requests { others.has(request) and has_right_target(request, now) }
  require every request in others { requests.has(request) }

  claim if share_out(requests, now) returns shared {
    if share_out(others, now) returns other { shared == other }
  }

  has_one_booking_order(requests, others)
}
