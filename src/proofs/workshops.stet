// Lemmas for the claims about sharing out the workshop hours.
part of workshops

// Nothing is different but where room is held.
spec fn is_booked_alike(job: Job, other: Job) -> Bool {
  unshared(job) == unshared(other) and match job.placement {
    :at_port(_, _) => job.placement == other.placement
    :no_room(_, _) => other.placement is :no_room(_, _)
    :no_port(_) | :after_plan => true
  }
}

proof fn bookings_are_kept(jobs: [Job], others: [Job], now: Time) {
  require jobs.size == others.size
    and every i in 0..jobs.size { is_booked_alike(jobs[i], others[i]) }
  require every job in others { is_booked_well(job, others, now) }

  claim every ship: Text, call: Call {
    booked_work(jobs, ship, call) == booked_work(others, ship, call)
  }

  claim every job in jobs { is_booked_well(job, jobs, now) }
}

proof fn order_changes_no_booking(jobs: [Job], others: [Job], now: Time) {
  require is_permutation(jobs, others)
  require every job in others { is_booked_well(job, others, now) }

  claim every ship: Text, call: Call {
    booked_work(jobs, ship, call) == booked_work(others, ship, call)
  }

  claim every job in jobs { is_booked_well(job, jobs, now) }
}

proof fn has_one_booking_order(jobs: [Job], others: [Job]) {
  require are_distinct(jobs) and are_distinct(others)
  require (every job in jobs { others.has(job) }) and every job in others { jobs.has(job) }

  claim identical(in_booking_order(jobs), in_booking_order(others))

  same_members_sorted(in_booking_order(jobs), in_booking_order(others), (a, b) => turn(a) < turn(b))
}
