// Writes a forecast out for the engineers, with whatever is flagged first.
part proofs/report

import printf
import unicode { Align }
import ./counters { CounterInDoubt, Reading, ReadingToCheck }
import ./forecast { Forecast, Job, Outlook, Problem, Swap }
import ./one_ship
import ./parts { Due }
import ./ports { NextPort }
import ./swaps { EngineId }
import ./units { Seconds, Time, hour, latest, time_text }
import ./voyage { Call }
import ./workshops { Workshop }

// Rounded up to a tenth, so that a part never looks younger than it may be.
fn hours_text(running: Seconds) -> Text {
  tenths = running.ceil_div(hour / 10)
  "{tenths / 10}.{tenths % 10}"
}

// Work and workshop hours are sent in hundredths, so nothing is rounded.
fn work_text(work: Int) -> Text {
  hundredths = work / (hour / 100)
  "{hundredths / 100}.{(hundredths % 100).zero_pad(2)}"
}

fn due_text(forecast_due: Due?, now: Time) -> Text {
  due = forecast_due else return "not while idle"
  if due.at <= now { return "OVERDUE ({due.limit.name})" }
  if due.at > latest { return "after 9999 ({due.limit.name})" }
  "{time_text(due.at)} ({due.limit.name})"
}

fn engine_text(id: EngineId) -> Text { "{id.ship}/{id.engine}" }

fn call_text(call: Call) -> Text {
  "{call.port}, {time_text(call.stay.start)} to {time_text(call.stay.end)}"
}

fn next_port_text(next: NextPort) -> Text {
  match next {
    :held_at(call) => call_text(call)
    :none_with_room => "none with room"
    :none_planned => "none planned"
  }
}

fn problem_text(problem: Problem) -> Text {
  match problem {
    :conflict(:already_fitted(move)) =>
      "fitted to {engine_text(move.engine)} at {time_text(move.at)}, but was already fitted"
    :conflict(:not_fitted(move)) =>
      "removed from {engine_text(move.engine)} at {time_text(move.at)}, but wasn't fitted there"
    :conflict(:never_removed(move)) => "fitted to {engine_text(move.engine)} at {time_text(move.at)}, but then removed from elsewhere"
    :conflict(:in_future(move)) => "has a swap in the future, at {time_text(move.at)}"
    :overhauled_in_future(at) => "has an overhaul in the future, at {time_text(at)}"
    :in_unknown_engine(id) => "fitted to {engine_text(id)}, which isn't in the fleet"
    :not_listed(id) => "fitted to {engine_text(id)}, but isn't in the list of parts"
  }
}

fn value_text(reading: Reading) -> Text { "{hours_text(reading.shown)} at {time_text(reading.at)}" }

fn reading_text(reading: Reading) -> Text { "counter {reading.counter} read {value_text(reading)}" }

fn to_check_text(listed: ReadingToCheck) -> Text {
  match listed {
    :went_back(reading) => "{reading_text(reading)}, which is less than before"
    :ahead_of_clock(reading) => "{reading_text(reading)}, a gain of more hours than had passed"
    :disputed(reading) => "{reading_text(reading)}, which is too low if a later reading is right"
    :after_replacement(reading) => "{reading_text(reading)}, after it was replaced"
    :in_future(reading) => "{reading_text(reading)}, which is in the future"
  }
}

const part_columns: List<Text> = ["Serial", "Kind", "Hours", "Limit", "Due"]
const job_columns: List<Text> = part_columns + ["Engine", "Last reading"]
const flagged_columns: List<Text> = job_columns + ["Next suitable port"]

fn part_row(outlook: Outlook, now: Time) -> List<Text> {
  part = outlook.part
  limit = part.hour_limit.map(running => hours_text(running)) else "-"
  [part.serial, part.work.kind, hours_text(outlook.age), limit, due_text(outlook.due, now)]
}

fn job_row(job: Job, now: Time) -> List<Text> {
  last_read = job.last_read.map(at => time_text(at)) else "none"
  var row = part_row(job.outlook, now) + [engine_text(job.engine), last_read]
  if job.placement.next_port() is some(next) { row.push(next_port_text(next)) }
  row
}

fn moved_from_row(job: Job, now: Time) -> List<Text> {
  var row = job_row(job, now)
  row.push(if job.placement is :at_port(_, some(last)) { call_text(last) } else { "-" })
  row
}

fn problem_row(serial: Str, problem: Problem) -> List<Text> { [serial, problem_text(problem)] }

fn in_doubt_row(id: EngineId, counter: CounterInDoubt, serials: Set<Text>) -> List<Text> {
  reading = counter.reading
  [engine_text(id), reading.counter, value_text(reading), serials.keys().sorted().join(", ")]
}

fn to_check_row(id: EngineId, listed: ReadingToCheck) -> List<Text> {
  [engine_text(id), to_check_text(listed)]
}

fn unknown_engine_row(id: EngineId) -> List<Text> {
  [engine_text(id), "isn't in the fleet, so parts were aged as if it ran nonstop"]
}

fn workshop_row(workshop: Workshop) -> List<Text> {
  [
    workshop.ship,
    call_text(workshop.call),
    work_text(workshop.offered),
    work_text(workshop.booked),
    work_text(workshop.held),
    work_text(workshop.offered - workshop.booked - workshop.held),
    work_text(workshop.wanted),
  ]
}

data Section {
  title: Text,
  columns: List<Text>,
  rows: List<List<Text>>,
  alignments: List<Align> = [:left, :left, :right, :right],  // for a part's hours and limit
}

const no_port_title = "FLAGGED: no suitable port before the limit"
const no_room_title = "FLAGGED: no room before the limit"
const problems_title = "FLAGGED: can't be forecast"
const in_doubt_title = "FLAGGED: hours in doubt"
const workshops_title = "Workshop hours"
const later_title = "Due after the voyage plan"
const storage_title = "In storage"

fn port_title(ship: Str, call: Call) -> Text { "{ship} at {call_text(call)}" }

spec fn shows(sections: [Section], title: [u8], row: [Text]) -> Bool {
  any section in sections { section.title == title and section.rows.has(row) }
}

// Only a job that's at its last choice can go without a cell for "Moved from".
spec fn has_port_row(section: Section, job: Job, now: Time) -> Bool {
  section.rows.has(moved_from_row(job, now))
    or (job.placement is :at_port(_, none) and section.rows.has(job_row(job, now)))
}

spec fn shows_at(sections: [Section], call: Call, job: Job, now: Time) -> Bool {
  any section in sections {
    section.title == port_title(job.engine.ship, call) and has_port_row(section, job, now)
  }
}

// A section with no rows is left out.
fn Section.text(self) -> Text {
  if @rows.is_empty() { return "" }

  var text = "\n{printf.replace_control_chars(@title)}\n"
  for line in unicode.format_table([@columns] + @rows, @alignments).lines() {
    text.add("  {line}\n")
  }

  text
}

fn port_section(title: Text, jobs: [Job], now: Time) -> Section {
  claim result.title == title and lists_just(result, jobs, now)
  claim every job in jobs { has_port_row(result, job, now) }

  if jobs.all(job => job.placement is :at_port(_, none)) {
    return Section { title, columns: job_columns, rows: jobs.map(job => job_row(job, now)) }
  }

  Section {
    title,
    columns: job_columns + ["Moved from"],
    rows: jobs.map(job => moved_from_row(job, now)),
  }
}

// A section for each call that has work, by ship and then by arrival.
fn port_sections(jobs: [Job], now: Time) -> List<Section> {
  claim every job in jobs {
    if job.placement is :at_port(call, _) { shows_at(result, call, job, now) }
  }

  claim are_port_sections(result, jobs, now)

  var jobs_by_call = Map<(Text, Time, Text), List<Job>>()
  for i, job in jobs {
    invariant every done in jobs[..i] {
      if done.placement is :at_port(call, _) {
        jobs_by_call.get((done.engine.ship, call.stay.start, port_title(done.engine.ship, call)))
            is some(there)
          and there.has(done)
      }
    }

    invariant every other: (Text, Time, Text) {
      (jobs_by_call.get(other) else []) == jobs[..i].filter(done => call_key(done) == other)
    }

    invariant every other, _ in jobs_by_call {
      any done in jobs[..i] { call_key(done) == other }
    }

    :at_port(call, _) = job.placement else continue
    key = (job.engine.ship, call.stay.start, port_title(job.engine.ship, call))
    jobs_by_call.get_or_insert(key, []).push(job)
  }

  jobs_by_call.entry_list()
    .sorted_by(entry => entry.key)
    .map(entry => port_section(entry.key.2, entry.value, now))
}

fn records_to_check(forecast: Forecast) -> List<List<Text>> {
  claim every row: List<Text> { result.has(row) == is_to_check(row, forecast) }

  readings = forecast.to_check.sorted_by(((id, _)) => id)
  unknown = forecast.unknown_engines.keys().sorted()
  readings.map(((id, listed)) => to_check_row(id, listed))
    + unknown.map(id => unknown_engine_row(id))
}

fn jobs_by_urgency(forecast: Forecast) -> List<Job> {
  forecast.jobs.sorted_by(job => job.outlook.urgency())
}

fn sections(forecast: Forecast) -> List<Section> {
  // Every part has its row, under the right heading.
  claim every job in forecast.jobs {
    match job.placement {
      :at_port(call, _) => shows_at(result, call, job, forecast.now)
      :no_room(_, _) => shows(result, no_room_title, job_row(job, forecast.now))
      :no_port(_) => shows(result, no_port_title, job_row(job, forecast.now))
      :after_plan => shows(result, later_title, job_row(job, forecast.now))
    }
  }

  claim every spare in forecast.stored {
    shows(result, storage_title, part_row(spare, forecast.now))
  }

  claim every problem in forecast.problems {
    shows(result, problems_title, problem_row(problem.0, problem.1))
  }

  claim every workshop in forecast.workshops {
    shows(result, workshops_title, workshop_row(workshop))
  }

  // Each counter in doubt has its row, and that section has no other.
  claim result[3].title == in_doubt_title and result[3].rows.size == forecast.in_doubt.size
  claim every key, serials in forecast.in_doubt {
    result[3].rows.has(in_doubt_row(key.0, key.1, serials))
  }

  claim every row in result[3].rows {
    any key, serials in forecast.in_doubt { row == in_doubt_row(key.0, key.1, serials) }
  }

  // Nor has any other section a row that the forecast doesn't give it.
  claim has_only_its_rows(result, forecast)

  now = forecast.now
  jobs = jobs_by_urgency(forecast)
  no_port = jobs.filter(job => job.placement is :no_port(_)).map(job => job_row(job, now))
  no_room = jobs.filter(job => job.placement is :no_room(_, _)).map(job => job_row(job, now))
  later = jobs.filter(job => job.placement is :after_plan).map(job => job_row(job, now))
  problems = forecast.problems
    .sorted_by(((serial, _)) => serial[..])
    .map(((serial, problem)) => problem_row(serial, problem))
  in_doubt = forecast.in_doubt.entry_list()
    .sorted_by(entry => (entry.key.0, entry.key.1.reading.counter))
    .map(entry => in_doubt_row(entry.key.0, entry.key.1, entry.value))
  workshop_rows = forecast.workshops
    .sorted_by(workshop => (workshop.ship[..], ports.place_in_plan(workshop.call)))
    .map(workshop => workshop_row(workshop))
  stored = forecast.stored.sorted_by(spare => spare.urgency()).map(spare => part_row(spare, now))

  flagged: List<Section> = [
    Section { title: no_port_title, columns: flagged_columns, rows: no_port },
    Section { title: no_room_title, columns: flagged_columns, rows: no_room },
    Section { title: problems_title, columns: ["Serial", "Problem"], rows: problems },
    Section {
      title: in_doubt_title,
      columns: ["Engine", "Counter", "Reading", "Parts"],
      rows: in_doubt,
      alignments: [],
    },
  ]
  rest: List<Section> = [
    Section {
      title: workshops_title,
      columns: ["Ship", "Call", "Offered", "Booked", "Held", "Free", "Wanted"],
      rows: workshop_rows,
      alignments: [:left, :left, :right, :right, :right, :right, :right],
    },
    Section { title: later_title, columns: job_columns, rows: later },
    Section { title: storage_title, columns: part_columns, rows: stored },
    Section {
      title: "Records to check",
      columns: ["Engine", "Problem"],
      rows: records_to_check(forecast),
    },
  ]
  prove has_just(
    flagged[0],
    no_port_title,
    forecast.jobs.filter(job => job.placement is :no_port(_)),
    job => job_row(job, now),
  )
  prove has_just(
    flagged[1],
    no_room_title,
    forecast.jobs.filter(job => job.placement is :no_room(_, _)),
    job => job_row(job, now),
  )
  prove has_just(flagged[2], problems_title, forecast.problems, one => problem_row(one.0, one.1))
  prove has_just(rest[0], workshops_title, forecast.workshops, one => workshop_row(one))
  prove has_just(
    rest[1],
    later_title,
    forecast.jobs.filter(job => job.placement is :after_plan),
    job => job_row(job, now),
  )
  prove has_just(rest[2], storage_title, forecast.stored, spare => part_row(spare, now))
  calls = port_sections(jobs, now)
  prove identical((flagged + calls + rest)[4..4 + calls.size], calls[..])
  flagged + calls + rest
}

fn opening(now: Time, ship: Text?) -> Text {
  subject = ship.map(name => "Forecast for {printf.replace_control_chars(name)}") else "Forecast"
  "{subject} at {time_text(now)}. Times are UTC, and hours are the highest possible.\n"
}

// `ship` is the one that the forecast has been cut down to, if any.
pub fn text(forecast: Forecast, ship: Text? = none) -> Text {
  claim result.bytes
    == opening(forecast.now, ship).bytes
      + sections(forecast).flat_map(section => section.text().bytes)

  var report = opening(forecast.now, ship)
  for section in sections(forecast) { report.add(section.text()) }
  report
}

// Every row of a ship's report is in the fleet's too, with the same cells and under the same
// heading.
pub proof fn a_ship_has_only_the_fleets_rows(fleet: Forecast, changes: List<Swap>, ship: Text) {
  claim if one_ship.narrow(fleet, changes, ship) returns narrowed {
    if sections(narrowed) returns own {
      if sections(fleet) returns whole { are_among(own, whole) }
    }
  }

  if one_ship.narrow(fleet, changes, ship) returns narrowed { rows_are_kept(narrowed, fleet) }
}
