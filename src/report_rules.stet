// Which rows belong in which section. This is for the claims, and is never run.
part of report

// ## The topics

spec fn belongs(row: [Text], topic: Topic, forecast: Forecast) -> Bool {
  (jobs, now) = (forecast.jobs, forecast.now)
  match topic {
    :no_port => any job in jobs { job.placement is :no_port(_) and row == job_row(job, now) }
    :no_room => any job in jobs { job.placement is :no_room(_, _) and row == job_row(job, now) }
    :problems => any problem in forecast.problems { row == problem_row(problem.0, problem.1) }
    :in_doubt => any key, serials in forecast.in_doubt {
      row == in_doubt_row(key.0, key.1, serials)
    }
    :workshops => any workshop in forecast.workshops { row == workshop_row(workshop) }
    :after_plan => any job in jobs { job.placement is :after_plan and row == job_row(job, now) }
    :stored => any spare in forecast.stored { row == part_row(spare, now) }
    :to_check => (any listed in forecast.to_check { row == to_check_row(listed.0, listed.1) })
      or any id, _ in forecast.unknown_engines { row == unknown_engine_row(id) }
  }
}

// It has the rows that belong there, and no others. A counter in doubt has just one.
spec fn are_rows_on(rows: [List<Text>], topic: Topic, forecast: Forecast) -> Bool {
  (every row: List<Text> { rows.has(row) == belongs(row, topic, forecast) })
    and (topic is not :in_doubt or rows.size == forecast.in_doubt.size)
}

spec fn is_section_on(section: Section, topic: Topic, forecast: Forecast) -> Bool {
  section.title == topic.title and are_rows_on(section.rows, topic, forecast)
}

spec fn are_sections_on(found: [Section], topics: [Topic], forecast: Forecast) -> Bool {
  found.size == topics.size
    and every i, topic in topics { is_section_on(found[i], topic, forecast) }
}

// ## The port calls

// Only a job that's at its last choice can go without a cell for "Moved from".
spec fn has_port_row(section: Section, job: Job, now: Time) -> Bool {
  section.rows.has(moved_from_row(job, now))
    or (job.placement is :at_port(_, none) and section.rows.has(job_row(job, now)))
}

spec fn shows_at(sections: [Section], call: Call, job: Job, now: Time) -> Bool {
  any section in sections {
    section.title == port_title(job.engine.ship, call) and has_port_row(section, job, now)
  }
}

spec fn call_key(job: Job) -> (Text, Time, Text)? {
  :at_port(call, _) = job.placement else return none
  (job.engine.ship, call.stay.start, port_title(job.engine.ship, call))
}

spec fn lists_just(section: Section, jobs: [Job], now: Time) -> Bool {
  section.rows.size == jobs.size
    and if every job in jobs { job.placement is :at_port(_, none) } {
      every i, job in jobs { section.rows[i] == job_row(job, now) }
    } else {
      every i, job in jobs { section.rows[i] == moved_from_row(job, now) }
    }
}

// It's the section for the job's call.
spec fn is_section_of(section: Section, job: Job, jobs: [Job], now: Time) -> Bool {
  call_key(job) is some(key)
    and section.title == key.2
    and lists_just(section, jobs.filter(other => call_key(other) == key), now)
}

spec fn are_port_sections(found: [Section], jobs: [Job], now: Time) -> Bool {
  (every section in found {
    any job in jobs { is_section_of(section, job, jobs, now) }
  })
    and every job in jobs {
      call_key(job) is none or any section in found { is_section_of(section, job, jobs, now) }
    }
}

// ## Part of a report

spec fn is_part_of(section: Section, whole: Section) -> Bool {
  section.title == whole.title and every row in section.rows { whole.rows.has(row) }
}

spec fn are_among(some_sections: [Section], all: [Section]) -> Bool {
  every section in some_sections {
    any whole in all { is_part_of(section, whole) }
  }
}

spec fn Sections.are_within(self, whole: Sections) -> Bool {
  are_among(@flags, whole.flags)
    and are_among(@calls, whole.calls)
    and are_among(@others, whole.others)
}

// Every row of a ship's report is in the fleet's too, with the same cells and under the same
// heading.
pub proof fn a_ship_has_only_the_fleets_rows(fleet: Forecast, changes: List<Swap>, ship: Text) {
  claim if one_ship.narrow(fleet, changes, ship) returns narrowed {
    if sections(narrowed) returns own {
      if sections(fleet) returns whole { own.are_within(whole) }
    }
  }

  if one_ship.narrow(fleet, changes, ship) returns narrowed { rows_are_kept(narrowed, fleet) }
}
