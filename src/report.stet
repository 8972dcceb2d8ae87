// Writes a forecast out for the engineers, with whatever is flagged first.
part report_rules, proofs/report

import printf
import unicode { Align }
import ./counters { CounterInDoubt, Reading, ReadingToCheck }
import ./forecast { Forecast, Job, Outlook, Problem, Swap }
import ./one_ship
import ./parts { Due }
import ./ports { NextPort, Placement }
import ./swaps { EngineId }
import ./units { Seconds, Time, hour, latest, time_text }
import ./voyage { Call }
import ./workshops { Workshop }

// Rounded up to a tenth, so that a part never looks younger than it may be.
fn hours_text(running: Seconds) -> Text {
  tenths = running.ceil_div(hour / 10)
  "{tenths / 10}.{tenths % 10}"
}

// Work and workshop hours are sent in hundredths, so nothing is rounded.
fn work_text(work: Int) -> Text {
  hundredths = work / (hour / 100)
  "{hundredths / 100}.{(hundredths % 100).zero_pad(2)}"
}

fn due_text(forecast_due: Due?, now: Time) -> Text {
  due = forecast_due else return "not while idle"
  if due.at <= now { return "OVERDUE ({due.limit.name})" }
  if due.at > latest { return "after 9999 ({due.limit.name})" }
  "{time_text(due.at)} ({due.limit.name})"
}

fn engine_text(id: EngineId) -> Text { "{id.ship}/{id.engine}" }

fn call_text(call: Call) -> Text {
  "{call.port}, {time_text(call.stay.start)} to {time_text(call.stay.end)}"
}

fn next_port_text(next: NextPort) -> Text {
  match next {
    :held_at(call) => call_text(call)
    :none_with_room => "none with room"
    :none_planned => "none planned"
  }
}

fn problem_text(problem: Problem) -> Text {
  match problem {
    :conflict(:already_fitted(move)) =>
      "fitted to {engine_text(move.engine)} at {time_text(move.at)}, but was already fitted"
    :conflict(:not_fitted(move)) =>
      "removed from {engine_text(move.engine)} at {time_text(move.at)}, but wasn't fitted there"
    :conflict(:never_removed(move)) => "fitted to {engine_text(move.engine)} at {time_text(move.at)}, but then removed from elsewhere"
    :conflict(:in_future(move)) => "has a swap in the future, at {time_text(move.at)}"
    :overhauled_in_future(at) => "has an overhaul in the future, at {time_text(at)}"
    :in_unknown_engine(id) => "fitted to {engine_text(id)}, which isn't in the fleet"
    :not_listed(id) => "fitted to {engine_text(id)}, but isn't in the list of parts"
  }
}

fn value_text(reading: Reading) -> Text { "{hours_text(reading.shown)} at {time_text(reading.at)}" }

fn reading_text(reading: Reading) -> Text { "counter {reading.counter} read {value_text(reading)}" }

fn to_check_text(listed: ReadingToCheck) -> Text {
  match listed {
    :went_back(reading) => "{reading_text(reading)}, which is less than before"
    :ahead_of_clock(reading) => "{reading_text(reading)}, a gain of more hours than had passed"
    :disputed(reading) => "{reading_text(reading)}, which is too low if a later reading is right"
    :after_replacement(reading) => "{reading_text(reading)}, after it was replaced"
    :in_future(reading) => "{reading_text(reading)}, which is in the future"
  }
}

const part_columns: List<Text> = ["Serial", "Kind", "Hours", "Limit", "Due"]
const job_columns: List<Text> = part_columns + ["Engine", "Last reading"]
const flagged_columns: List<Text> = job_columns + ["Next suitable port"]
const in_doubt_columns: List<Text> = ["Engine", "Counter", "Reading", "Parts"]
const workshop_columns: List<Text> = ["Ship", "Call", "Offered", "Booked", "Held", "Free", "Wanted"]
const workshop_alignments: List<Align> = [:left, :left, :right, :right, :right, :right, :right]

fn part_row(outlook: Outlook, now: Time) -> List<Text> {
  part = outlook.part
  limit = part.hour_limit.map(running => hours_text(running)) else "-"
  [part.serial, part.work.kind, hours_text(outlook.age), limit, due_text(outlook.due, now)]
}

fn job_row(job: Job, now: Time) -> List<Text> {
  last_read = job.last_read.map(at => time_text(at)) else "none"
  var row = part_row(job.outlook, now) + [engine_text(job.engine), last_read]
  if job.placement.next_port() is some(next) { row.push(next_port_text(next)) }
  row
}

fn moved_from_row(job: Job, now: Time) -> List<Text> {
  var row = job_row(job, now)
  row.push(if job.placement is :at_port(_, some(last)) { call_text(last) } else { "-" })
  row
}

fn problem_row(serial: Str, problem: Problem) -> List<Text> { [serial, problem_text(problem)] }

fn in_doubt_row(id: EngineId, counter: CounterInDoubt, serials: Set<Text>) -> List<Text> {
  reading = counter.reading
  [engine_text(id), reading.counter, value_text(reading), serials.keys().sorted().join(", ")]
}

fn to_check_row(id: EngineId, listed: ReadingToCheck) -> List<Text> {
  [engine_text(id), to_check_text(listed)]
}

fn unknown_engine_row(id: EngineId) -> List<Text> {
  [engine_text(id), "isn't in the fleet, so parts were aged as if it ran nonstop"]
}

fn workshop_row(workshop: Workshop) -> List<Text> {
  [
    workshop.ship,
    call_text(workshop.call),
    work_text(workshop.offered),
    work_text(workshop.booked),
    work_text(workshop.held),
    work_text(workshop.offered - workshop.booked - workshop.held),
    work_text(workshop.wanted),
  ]
}

data Section {
  title: Text,
  columns: List<Text>,
  rows: List<List<Text>>,
  alignments: List<Align> = [:left, :left, :right, :right],  // for a part's hours and limit
}

// The sections that aren't for a port call, in their order. The flags come before the calls, and
// the others after them.
table Topic  | is_flag: Bool | title: Str {
  no_port    | true          | "FLAGGED: no suitable port before the limit"
  no_room    | true          | "FLAGGED: no room before the limit"
  problems   | true          | "FLAGGED: can't be forecast"
  in_doubt   | true          | "FLAGGED: hours in doubt"
  workshops  | false         | "Workshop hours"
  after_plan | false         | "Due after the voyage plan"
  stored     | false         | "In storage"
  to_check   | false         | "Records to check"
}

data Sections { flags: List<Section>, calls: List<Section>, others: List<Section> }

fn port_title(ship: Str, call: Call) -> Text { "{ship} at {call_text(call)}" }

// A section with no rows is left out.
fn Section.text(self) -> Text {
  if @rows.is_empty() { return "" }

  var text = "\n{printf.replace_control_chars(@title)}\n"
  for line in unicode.format_table([@columns] + @rows, @alignments).lines() {
    text.add("  {line}\n")
  }

  text
}

fn port_section(title: Text, jobs: [Job], now: Time) -> Section {
  claim result.title == title and lists_just(result, jobs, now)
  claim every job in jobs { has_port_row(result, job, now) }

  if jobs.all(job => job.placement is :at_port(_, none)) {
    return Section { title, columns: job_columns, rows: jobs.map(job => job_row(job, now)) }
  }

  Section {
    title,
    columns: job_columns + ["Moved from"],
    rows: jobs.map(job => moved_from_row(job, now)),
  }
}

// A section for each call that has work, by ship and then by arrival.
fn port_sections(jobs: [Job], now: Time) -> List<Section> {
  claim every job in jobs {
    if job.placement is :at_port(call, _) { shows_at(result, call, job, now) }
  }

  claim are_port_sections(result, jobs, now)

  var jobs_by_call = Map<(Text, Time, Text), List<Job>>()
  for i, job in jobs {
    invariant every done in jobs[..i] {
      if done.placement is :at_port(call, _) {
        jobs_by_call.get((done.engine.ship, call.stay.start, port_title(done.engine.ship, call)))
            is some(there)
          and there.has(done)
      }
    }

    invariant every other: (Text, Time, Text) {
      (jobs_by_call.get(other) else []) == jobs[..i].filter(done => call_key(done) == other)
    }

    invariant every other, _ in jobs_by_call {
      any done in jobs[..i] { call_key(done) == other }
    }

    :at_port(call, _) = job.placement else continue
    key = (job.engine.ship, call.stay.start, port_title(job.engine.ship, call))
    jobs_by_call.get_or_insert(key, []).push(job)
  }

  jobs_by_call.entry_list()
    .sorted_by(entry => entry.key)
    .map(entry => port_section(entry.key.2, entry.value, now))
}

fn by_urgency(take jobs: List<Job>) -> List<Job> {
  jobs.sort_by(job => job.outlook.urgency())
  jobs
}

fn job_rows(forecast: Forecast, is_wanted: fn(Placement) -> Bool) -> List<List<Text>> {
  by_urgency(forecast.jobs.filter(job => is_wanted(job.placement)))
    .map(job => job_row(job, forecast.now))
}

fn rows_on(topic: Topic, forecast: Forecast) -> List<List<Text>> {
  claim are_rows_on(result, topic, forecast)

  match topic {
    :no_port => job_rows(forecast, placement => placement is :no_port(_))
    :no_room => job_rows(forecast, placement => placement is :no_room(_, _))
    :problems => forecast.problems
      .sorted_by(((serial, _)) => serial[..])
      .map(((serial, problem)) => problem_row(serial, problem))
    :in_doubt => forecast.in_doubt.entry_list()
      .sorted_by(entry => (entry.key.0, entry.key.1.reading.counter))
      .map(entry => in_doubt_row(entry.key.0, entry.key.1, entry.value))
    :workshops => forecast.workshops
      .sorted_by(workshop => (workshop.ship[..], ports.place_in_plan(workshop.call)))
      .map(workshop => workshop_row(workshop))
    :after_plan => job_rows(forecast, placement => placement is :after_plan)
    :stored => forecast.stored
      .sorted_by(spare => spare.urgency())
      .map(spare => part_row(spare, forecast.now))
    :to_check => {
      readings = forecast.to_check.sorted_by(((id, _)) => id)
      unknown = forecast.unknown_engines.keys().sorted()
      readings.map(((id, listed)) => to_check_row(id, listed))
        + unknown.map(id => unknown_engine_row(id))
    }
  }
}

fn section_on(topic: Topic, forecast: Forecast) -> Section {
  claim is_section_on(result, topic, forecast)

  (title, rows) = (topic.title, rows_on(topic, forecast))
  match topic {
    :no_port | :no_room => Section { title, columns: flagged_columns, rows }
    :problems => Section { title, columns: ["Serial", "Problem"], rows }
    :in_doubt => Section { title, columns: in_doubt_columns, rows, alignments: [] }
    :workshops => Section {
      title,
      columns: workshop_columns,
      rows,
      alignments: workshop_alignments,
    }
    :after_plan => Section { title, columns: job_columns, rows }
    :stored => Section { title, columns: part_columns, rows }
    :to_check => Section { title, columns: ["Engine", "Problem"], rows }
  }
}

const flag_topics: List<Topic> = Topic.all.filter(topic => topic.is_flag)
const other_topics: List<Topic> = Topic.all.filter(topic => not topic.is_flag)

claim every topic: Topic { flag_topics.has(topic) != other_topics.has(topic) }

fn sections(forecast: Forecast) -> Sections {
  // Each topic has its section, with just the rows that belong there.
  claim are_sections_on(result.flags, flag_topics, forecast)
  claim are_sections_on(result.others, other_topics, forecast)

  // So has each call where a job is booked.
  claim are_port_sections(result.calls, by_urgency(forecast.jobs), forecast.now)
  claim every job in forecast.jobs {
    if job.placement is :at_port(call, _) { shows_at(result.calls, call, job, forecast.now) }
  }

  Sections {
    flags: flag_topics.map(topic => section_on(topic, forecast)),
    calls: port_sections(by_urgency(forecast.jobs), forecast.now),
    others: other_topics.map(topic => section_on(topic, forecast)),
  }
}

fn Sections.in_order(take self) -> List<Section> {
  claim result == old @flags + old @calls + old @others

  @flags + @calls + @others
}

fn opening(now: Time, ship: Text?) -> Text {
  subject = ship.map(name => "Forecast for {printf.replace_control_chars(name)}") else "Forecast"
  "{subject} at {time_text(now)}. Times are UTC, and hours are the highest possible.\n"
}

// `ship` is the one that the forecast has been cut down to, if any.
pub fn text(forecast: Forecast, ship: Text? = none) -> Text {
  claim result.bytes
    == opening(forecast.now, ship).bytes
      + sections(forecast).in_order().flat_map(section => section.text().bytes)

  var report = opening(forecast.now, ship)
  all = sections(forecast).in_order()
  for i, section in all {
    invariant report.bytes
      == opening(forecast.now, ship).bytes + all[..i].flat_map(done => done.text().bytes)

    report.add(section.text())
  }

  report
}
