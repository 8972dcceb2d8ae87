// Lemmas for the claim that a ship's rows are the fleet's.
part of report

// ## Exactly which rows each section has

spec fn call_key(job: Job) -> (Text, Time, Text)? {
  :at_port(call, _) = job.placement else return none
  (job.engine.ship, call.stay.start, port_title(job.engine.ship, call))
}

spec fn lists_just(section: Section, jobs: [Job], now: Time) -> Bool {
  section.rows.size == jobs.size
    and if every job in jobs { job.placement is :at_port(_, none) } {
      every i, job in jobs { section.rows[i] == job_row(job, now) }
    } else {
      every i, job in jobs { section.rows[i] == moved_from_row(job, now) }
    }
}

// It's the section for the job's call.
spec fn is_section_of(section: Section, job: Job, jobs: [Job], now: Time) -> Bool {
  call_key(job) is some(key)
    and section.title == key.2
    and lists_just(section, jobs.filter(other => call_key(other) == key), now)
}

spec fn are_port_sections(found: [Section], jobs: [Job], now: Time) -> Bool {
  (every section in found {
    any job in jobs { is_section_of(section, job, jobs, now) }
  })
    and every job in jobs {
      call_key(job) is none or any section in found { is_section_of(section, job, jobs, now) }
    }
}

spec fn is_to_check(row: [Text], forecast: Forecast) -> Bool {
  (any listed in forecast.to_check { row == to_check_row(listed.0, listed.1) })
    or any id, _ in forecast.unknown_engines { row == unknown_engine_row(id) }
}

spec fn has_just<T: Exact>(
  section: Section,
  title: [u8],
  items: [T],
  row_of: fn(T) -> List<Text>,
) -> Bool {
  section.title == title
    and (every item in items { section.rows.has(row_of(item)) })
    and every row in section.rows {
      any item in items { row == row_of(item) }
    }
}

// Four sections come before the calls, and four after.
spec fn has_only_its_rows(found: [Section], forecast: Forecast) -> Bool {
  (jobs, now, rest) = (forecast.jobs, forecast.now, found.size - 4)
  rest >= 4
    and has_just(
      found[0],
      no_port_title,
      jobs.filter(job => job.placement is :no_port(_)),
      job => job_row(job, now),
    )
    and has_just(
      found[1],
      no_room_title,
      jobs.filter(job => job.placement is :no_room(_, _)),
      job => job_row(job, now),
    )
    and has_just(found[2], problems_title, forecast.problems, one => problem_row(one.0, one.1))
    and are_port_sections(found[4..rest], jobs_by_urgency(forecast), now)
    and has_just(found[rest], workshops_title, forecast.workshops, one => workshop_row(one))
    and has_just(
      found[rest + 1],
      later_title,
      jobs.filter(job => job.placement is :after_plan),
      job => job_row(job, now),
    )
    and has_just(found[rest + 2], storage_title, forecast.stored, spare => part_row(spare, now))
    and found[rest + 3].title == "Records to check"
    and every row: List<Text> { found[rest + 3].rows.has(row) == is_to_check(row, forecast) }
}

// ## Part of a report

spec fn is_part_of(section: Section, whole: Section) -> Bool {
  section.title == whole.title and every row in section.rows { whole.rows.has(row) }
}

spec fn are_among(some_sections: [Section], all: [Section]) -> Bool {
  every section in some_sections {
    any whole in all { is_part_of(section, whole) }
  }
}

// With any job, it has all the others of that ship.
spec fn has_whole_ships(jobs: [Job], all: [Job]) -> Bool {
  every job in jobs {
    all.has(job) and every other in all { other.engine.ship != job.engine.ship or jobs.has(other) }
  }
}

proof fn same_jobs_same_rows(section: Section, whole: Section, jobs: [Job], all: [Job], now: Time) {
  require (every job in jobs { all.has(job) }) and every job in all { jobs.has(job) }
  require lists_just(section, jobs, now) and lists_just(whole, all, now)

  claim every row in section.rows { whole.rows.has(row) }
}

proof fn call_keeps_its_rows(
  section: Section,
  whole: Section,
  job: Job,
  jobs: [Job],
  all: [Job],
  now: Time,
) {
  require has_whole_ships(jobs, all) and jobs.has(job)
  require is_section_of(section, job, jobs, now) and is_section_of(whole, job, all, now)

  claim is_part_of(section, whole)

  if call_key(job) is some(key) {
    same_jobs_same_rows(
      section,
      whole,
      jobs.filter(other => call_key(other) == key),
      all.filter(other => call_key(other) == key),
      now,
    )
  }
}

proof fn calls_keep_their_rows(
  own: [Section],
  whole: [Section],
  jobs: [Job],
  all: [Job],
  now: Time,
) {
  require has_whole_ships(jobs, all)
  require are_port_sections(own, jobs, now) and are_port_sections(whole, all, now)

  claim are_among(own, whole)

  prove every section in own {
    any other in whole { is_part_of(section, other) }
  } by {
    prove every job in jobs {
      every other in whole {
        if is_section_of(section, job, jobs, now) and is_section_of(other, job, all, now) {
          is_part_of(section, other)
        }
      }
    } by {
      call_keeps_its_rows(section, other, job, jobs, all, now)
    }
  }
}

proof fn rows_are_kept(narrowed: Forecast, fleet: Forecast) {
  require narrowed.is_within(fleet) and has_whole_ships(narrowed.jobs, fleet.jobs)

  claim if sections(narrowed) returns own {
    if sections(fleet) returns whole { are_among(own, whole) }
  }

  if sections(narrowed) returns own {
    if sections(fleet) returns whole {
      prove is_part_of(own[0], whole[0])
      prove is_part_of(own[1], whole[1])
      prove is_part_of(own[2], whole[2])
      prove is_part_of(own[3], whole[3])
      prove is_part_of(own[own.size - 4], whole[whole.size - 4])
      prove is_part_of(own[own.size - 3], whole[whole.size - 3])
      prove is_part_of(own[own.size - 2], whole[whole.size - 2])
      prove is_part_of(own[own.size - 1], whole[whole.size - 1])
      calls_keep_their_rows(
        own[4..own.size - 4],
        whole[4..whole.size - 4],
        jobs_by_urgency(narrowed),
        jobs_by_urgency(fleet),
        fleet.now,
      )
    }
  }
}
