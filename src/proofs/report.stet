// Lemmas for the claim that a ship's rows are the fleet's.
part of report

// With any job, it has all the others of that ship.
spec fn has_whole_ships(jobs: [Job], all: [Job]) -> Bool {
  every job in jobs {
    all.has(job) and every other in all { other.engine.ship != job.engine.ship or jobs.has(other) }
  }
}

proof fn same_jobs_same_rows(section: Section, whole: Section, jobs: [Job], all: [Job], now: Time) {
  require (every job in jobs { all.has(job) }) and every job in all { jobs.has(job) }
  require lists_just(section, jobs, now) and lists_just(whole, all, now)

  claim every row in section.rows { whole.rows.has(row) }
}

proof fn call_keeps_its_rows(
  section: Section,
  whole: Section,
  job: Job,
  jobs: [Job],
  all: [Job],
  now: Time,
) {
  require has_whole_ships(jobs, all) and jobs.has(job)
  require is_section_of(section, job, jobs, now) and is_section_of(whole, job, all, now)

  claim is_part_of(section, whole)

  if call_key(job) is some(key) {
    same_jobs_same_rows(
      section,
      whole,
      jobs.filter(other => call_key(other) == key),
      all.filter(other => call_key(other) == key),
      now,
    )
  }
}

proof fn calls_keep_their_rows(
  own: [Section],
  whole: [Section],
  jobs: [Job],
  all: [Job],
  now: Time,
) {
  require has_whole_ships(jobs, all)
  require are_port_sections(own, jobs, now) and are_port_sections(whole, all, now)

  claim are_among(own, whole)

  prove every section in own {
    any other in whole { is_part_of(section, other) }
  } by {
    prove every job in jobs {
      every other in whole {
        if is_section_of(section, job, jobs, now) and is_section_of(other, job, all, now) {
          is_part_of(section, other)
        }
      }
    } by {
      call_keeps_its_rows(section, other, job, jobs, all, now)
    }
  }
}

proof fn topics_keep_their_rows(
  own: [Section],
  whole: [Section],
  topics: [Topic],
  narrowed: Forecast,
  fleet: Forecast,
) {
  require narrowed.is_within(fleet)
  require are_sections_on(own, topics, narrowed) and are_sections_on(whole, topics, fleet)

  claim are_among(own, whole)
}

proof fn rows_are_kept(narrowed: Forecast, fleet: Forecast) {
  require narrowed.is_within(fleet) and has_whole_ships(narrowed.jobs, fleet.jobs)

  claim if sections(narrowed) returns own {
    if sections(fleet) returns whole { own.are_within(whole) }
  }

  if sections(narrowed) returns own {
    if sections(fleet) returns whole {
      topics_keep_their_rows(own.flags, whole.flags, flag_topics, narrowed, fleet)
      topics_keep_their_rows(own.others, whole.others, other_topics, narrowed, fleet)
      calls_keep_their_rows(
        own.calls,
        whole.calls,
        by_urgency(narrowed.jobs),
        by_urgency(fleet.jobs),
        fleet.now,
      )
    }
  }
}
