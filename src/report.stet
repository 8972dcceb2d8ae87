// Writes a forecast out for the engineers, with whatever is flagged first.
import printf
import unicode
import ./counters { Doubt, Reading }
import ./forecast { Forecast, Job, Outlook, Problem }
import ./parts { Due }
import ./swaps { EngineId }
import ./units { Seconds, Time, hour, latest, time_text }
import ./voyage { Call }

// Rounded up to a tenth, so that a part never looks younger than it may be.
fn hours_text(running: Seconds) -> Text {
  tenths = running.ceil_div(hour / 10)
  "{tenths / 10}.{tenths % 10}"
}

fn due_text(forecast_due: Due?, now: Time) -> Text {
  due = forecast_due else return "not while idle"
  if due.at <= now { return "OVERDUE ({due.limit.name})" }
  if due.at > latest { return "after 9999 ({due.limit.name})" }
  "{time_text(due.at)} ({due.limit.name})"
}

fn engine_text(id: EngineId) -> Text { "{id.ship}/{id.engine}" }

fn call_text(call: Call) -> Text {
  "{call.port}, {time_text(call.stay.start)} to {time_text(call.stay.end)}"
}

fn problem_text(problem: Problem) -> Text {
  match problem {
    :conflict(:already_fitted(move)) =>
      "fitted to {engine_text(move.engine)} at {time_text(move.at)}, but was already fitted"
    :conflict(:not_fitted(move)) =>
      "removed from {engine_text(move.engine)} at {time_text(move.at)}, but wasn't fitted there"
    :conflict(:in_future(move)) => "has a swap in the future, at {time_text(move.at)}"
    :overhauled_in_future(at) => "has an overhaul in the future, at {time_text(at)}"
    :in_unknown_engine(id) => "fitted to {engine_text(id)}, which isn't in the fleet"
    :not_listed(id) => "fitted to {engine_text(id)}, but isn't in the list of parts"
  }
}

fn reading_text(reading: Reading) -> Text {
  "counter {reading.counter} read {hours_text(reading.shown)} at {time_text(reading.at)}"
}

fn doubt_text(doubt: Doubt) -> Text {
  match doubt {
    :went_back(reading) => "{reading_text(reading)}, which is less than before"
    :ahead_of_clock(reading) => "{reading_text(reading)}, a gain of more hours than had passed"
    :in_future(reading) => "{reading_text(reading)}, which is in the future"
  }
}

const part_columns: List<Text> = ["Serial", "Kind", "Hours", "Limit", "Due"]
const job_columns: List<Text> = part_columns + ["Engine", "Last reading"]

fn part_row(outlook: Outlook, now: Time) -> List<Text> {
  part = outlook.part
  limit = part.hour_limit.map(running => hours_text(running)) else "-"
  [part.serial, part.work.kind, hours_text(outlook.age), limit, due_text(outlook.due, now)]
}

fn job_row(job: Job, now: Time) -> List<Text> {
  last_read = job.last_read.map(at => time_text(at)) else "none"
  part_row(job.outlook, now) + [engine_text(job.engine), last_read]
}

fn problem_row(serial: Str, problem: Problem) -> List<Text> { [serial, problem_text(problem)] }

// The soonest comes first, and a part that's never due comes last.
fn urgency(outlook: Outlook) -> (Int, Str) {
  (outlook.due?.at else Int.max_value(), outlook.part.serial[..])
}

// A section with no rows is left out.
fn section(title: Str, columns: List<Text>, rows: [List<Text>]) -> Text {
  if rows.is_empty() { return "" }

  var text = "\n{printf.replace_control_chars(title)}\n"
  for line in unicode.format_table([columns] + rows, [:left, :left, :right, :right]).lines() {
    text.add("  {line}\n")
  }

  text
}

// A section for each call that has work, by ship and then by arrival.
fn port_sections(planned: [(Call, Job)], now: Time) -> Text {
  var rows_by_call = Map<(Text, Time, Text), List<List<Text>>>()
  for (call, job) in planned {
    key = (job.engine.ship, call.stay.start, call_text(call))
    rows_by_call.get_or_insert(key, []).push(job_row(job, now))
  }

  var text = ""
  for entry in rows_by_call.entry_list().sorted_by(each_entry => each_entry.key) {
    (ship, _, call) = entry.key
    text.add(section("{ship} at {call}", job_columns, entry.value))
  }

  text
}

fn records_to_check(forecast: Forecast) -> List<List<Text>> {
  var rows = List<List<Text>>()
  for (id, doubt) in forecast.doubts.sorted_by(((id, _)) => id) {
    rows.push([engine_text(id), doubt_text(doubt)])
  }

  for id in forecast.unknown_engines.keys().sorted() {
    rows.push([engine_text(id), "isn't in the fleet, so parts were aged as if it ran nonstop"])
  }

  rows
}

pub fn text(forecast: Forecast) -> Text {
  now = forecast.now
  var no_port = List<List<Text>>(), later = List<List<Text>>(), planned = List<(Call, Job)>()
  for job in forecast.jobs.sorted_by(each_job => urgency(each_job.outlook)) {
    match job.placement {
      :at_port(call) => planned.push((call, job))
      :no_port(next) => {
        no_port.push(job_row(job, now) + [next.map(call => call_text(call)) else "none planned"])
      }
      :after_plan => later.push(job_row(job, now))
    }
  }

  problems = forecast.problems
    .sorted_by(((serial, _)) => serial[..])
    .map(((serial, problem)) => problem_row(serial, problem))
  stored = forecast.stored.sorted_by(spare => urgency(spare)).map(spare => part_row(spare, now))

  "Forecast at {time_text(now)}. Times are UTC, and hours are the highest possible.\n"
    + section(
      "FLAGGED: no suitable port before the limit",
      job_columns + ["Next suitable port"],
      no_port,
    )
    + section("FLAGGED: can't be forecast", ["Serial", "Problem"], problems)
    + port_sections(planned, now)
    + section("Due after the voyage plan", job_columns, later)
    + section("In storage", part_columns, stored)
    + section("Records to check", ["Engine", "Problem"], records_to_check(forecast))
}
