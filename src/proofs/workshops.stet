// Lemmas for the claims about sharing out the workshop hours.
part of workshops

// The call is the job's last choice that has room, or none if none has. `given` is the work that
// each of its ship's calls has.
spec fn is_good_choice(request: Request, chosen: Call?, given: fn(Call) -> Int, now: Time) -> Bool {
  :last_choice(last) = request.target else return chosen is none
  length = request.outlook.part.work.length
  (if chosen is some(call) {
    request.calls.value.has(call) and is_choice_of(request.outlook, call, now)
  } else {
    true
  })
    and (chosen == last or exceeds(given(last) + length, last))
    and every call in request.calls.value {
      not is_choice_of(request.outlook, call, now)
        or (chosen is some(booked) and not ports.is_later(call, booked))
        or exceeds(given(call) + length, call)
    }
}

spec fn work_at(booking: Booking, ship: Text, call: Call) -> Int {
  is_there = booking.request.engine.ship == ship and booking.call == call
  if is_there { booking.request.outlook.part.work.length } else { 0 }
}

// `given` has just their work.
spec fn are_booked_well(bookings: [Booking], given: Tally, now: Time) -> Bool {
  (every ship: Text, call: Call {
    given.at(ship, call) == bookings.sum(booking => work_at(booking, ship, call))
      and not exceeds(given.at(ship, call), call)
  })
    and every booking in bookings {
      ship = booking.request.engine.ship
      is_good_choice(booking.request, booking.call, call => given.at(ship, call), now)
    }
}

spec fn comes_of(job: Job, booking: Booking) -> Bool {
  need_met_by(job) == need_of(booking.request) and match job.placement {
    :at_port(call, moved_from) => booking.call == call and moved_from != call
    :no_room(_, _) | :no_port(_) | :after_plan => booking.call is none
  }
}

proof fn bookings_are_kept(jobs: [Job], bookings: [Booking], given: Tally, now: Time) {
  require jobs.size == bookings.size and every i, job in jobs { comes_of(job, bookings[i]) }
  require are_booked_well(bookings, given, now)

  claim every ship: Text, call: Call { booked_work(jobs, ship, call) == given.at(ship, call) }

  claim every i, job in jobs {
    is_booked_well(job, bookings[i].request.calls.value, jobs, now)
  }
}

proof fn needs_are_kept(jobs: [Job], sorted: [Booking], bookings: [Booking], requests: [Request]) {
  require jobs.size == sorted.size and every i, job in jobs { comes_of(job, sorted[i]) }
  require is_permutation(sorted, bookings)
  require is_permutation(bookings.map(booking => booking.request), requests)

  claim is_permutation(jobs.map(job => need_met_by(job)), requests.map(request => need_of(request)))
  claim every booking in sorted { requests.has(booking.request) }

  asked = sorted.map(booking => booking.request)
  permutation_map(asked, requests, request => need_of(request))
  prove jobs.map(job => need_met_by(job)) == asked.map(request => need_of(request))
}

proof fn has_one_booking_order(requests: [Request], others: [Request]) {
  require are_distinct(requests) and are_distinct(others)
  require every request in requests { others.has(request) }
  require every request in others { requests.has(request) }

  claim identical(in_booking_order(requests), in_booking_order(others))

  same_members_sorted(
    in_booking_order(requests),
    in_booking_order(others),
    (a, b) => turn(a) < turn(b),
  )
}
