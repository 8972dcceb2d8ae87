// A fleet that's played out an hour at a time, so that each part's true age is known.
import random
import ./counters { Reading, ReadingToCheck }
import ./forecast { Forecast, Job, Outlook, Records, Swap, make }
import ./helpers {
  Length, Pick, call_at, in_doubt_title, problems, pump, read, rows, ship, swap_on, tables,
  to_check,
}
import ./parts { Due, Part }
import ./report
import ./swaps { EngineId }
import ./units { Period, Seconds, hour, time_text }
import ./voyage { Call, Duty }

type Event =
  | pass_hour(runs: Bool, other_runs: Bool)
  | take_reading(on_first: Bool)
  | replace_counter(on_first: Bool, shown: Pick)
  | move_part(part: Pick, to: Pick)  // 2 is storage.
  | overhaul(part: Pick)

// A record of something that never happened.
type BadSwap = removed_from_elsewhere | fitted_again(on_first: Bool) | dated_next_year

// The bad swap is only sent if `chance` is 0, or there would be few parts left to forecast.
data Step { event: Event, chance: Chance, part: Pick, bad_swap: BadSwap }
type Chance = Int where 0 <= it <= 9

type World {
  now: Int = 0,
  counters: [(Int, Int); 2] = [(0, 500), (0, 0)],  // each engine's counter number and value
  readings: [List<Reading>; 2] = [[], []],
  changes: List<Swap> = [],
  places: [Int; 3] = [2; 3],
  ages: [Int; 3] = [0; 3],
  hours_fitted: [Int; 3] = [0; 3],
  past_places: List<[Int; 3]> = [],  // for each hour so far
  overhauled: [Int; 3] = [0; 3],
  is_muddled: [Bool; 3] = [false; 3],  // It has had a bad swap since its overhaul.
  is_postdated: [Bool; 3] = [false; 3],
}

fn World.read_counter(edit self, engine: Int) {
  (number, shown) = @counters[engine]
  @readings[engine].insert(0, read(@now, "{number}", shown))
}

fn World.pass_hour(edit self, runs: [Bool; 2], reads_hourly: Bool) {
  if reads_hourly {
    for engine in 0..2 { @read_counter(engine) }
  }

  @now += 1
  @past_places.push(@places)
  for engine in 0..2 {
    if runs[engine] { @counters[engine].1 += 1 }
    for part in 0..3 {
      if @places[part] != engine { continue }
      @hours_fitted[part] += 1
      if runs[engine] { @ages[part] += 1 }
    }

    if reads_hourly { @read_counter(engine) }
  }
}

fn World.apply(edit self, event: Event, reads_hourly: Bool) {
  match event {
    :pass_hour(runs, other_runs) => @pass_hour([runs, other_runs], reads_hourly)
    :take_reading(on_first) => @read_counter(if on_first { 0 } else { 1 })
    :replace_counter(on_first, shown) => {
      edit counter = @counters[if on_first { 0 } else { 1 }]
      counter = (counter.0 + 1, shown)
    }
    :move_part(part, to) => {
      if @places[part] < 2 {
        @changes.push(swap_on("{@places[part]}", @now, removed: "{part}"))
      }

      if to < 2 { @changes.push(swap_on("{to}", @now, fitted: "{part}")) }
      @places[part] = to
      @pass_hour([true, false], reads_hourly)  // A part isn't moved twice in one moment.
    }
    :overhaul(part) => {
      // A part is overhauled where it is, unless its records are wrong. Then it's sent ashore.
      if @is_muddled[part] {
        @changes.push(swap_on("{@places[part] % 2}", @now, removed: "{part}"))
        @places[part] = 2
      }

      @overhauled[part] = @now
      @ages[part] = 0
      @hours_fitted[part] = 0
      @is_muddled[part] = false
    }
  }
}

fn World.send_bad_swap(edit self, part: Int, bad: BadSwap, reads_hourly: Bool) {
  @pass_hour([true, true], reads_hourly)
  match bad {
    :removed_from_elsewhere => {
      @changes.push(swap_on(if @places[part] == 0 { "1" } else { "0" }, @now, removed: "{part}"))
      @is_muddled[part] = true
    }
    :fitted_again(on_first) => if @places[part] < 2 {
      @changes.push(swap_on(if on_first { "0" } else { "1" }, @now, fitted: "{part}"))
      @is_muddled[part] = true
    }
    :dated_next_year => {
      @changes.push(swap_on("0", @now + 365 * 24, removed: "{part}"))
      @is_postdated[part] = true
    }
  }

  @pass_hour([true, true], reads_hourly)
}

fn World.play(edit self, steps: [Step], reads_hourly: Bool) {
  for step in steps {
    @apply(step.event, reads_hourly)
    if step.chance == 0 { @send_bad_swap(step.part, step.bad_swap, reads_hourly) }
  }
}

// An overhaul clears a bad swap, unless the part is ashore and its records leave it in an engine.
fn World.has_bad_records(self, part: Int) -> Bool {
  var left_in: EngineId? = none
  for change in @changes {
    if change.removed == "{part}" and left_in == change.engine { left_in = none }
    if change.fitted == "{part}" { left_in = change.engine }
  }

  @is_muddled[part] or @is_postdated[part] or (@places[part] == 2 and left_in is not none)
}

// `extra` is sent along with the first engine's true readings.
fn World.records(self, extra: List<Reading> = []) -> Records {
  Records {
    ships: [
      ship("0", helpers.plan(), extra + @readings[0]),
      ship("1", helpers.plan(), @readings[1]),
    ],
    parts: List.filled_by(3, part => pump("{part}", 100, @overhauled[part])),
    swaps: @changes.reversed(),
  }
}

fn World.forecast(self, extra: List<Reading> = []) -> Forecast {
  make(@records(extra), @now * hour, 0)
}

fn Forecast.age_of_part(self, part: Int) -> Seconds {
  outlooks = @jobs.map(job => job.outlook) + @stored
  outlooks.first_where(outlook => outlook.part.serial == "{part}")?.age
    else panic("the part is missing")
}

fn World.check_part(self, forecast: Forecast, part: Int, reads_hourly: Bool) {
  job = forecast.jobs.first_where(each_job => each_job.outlook.part.serial == "{part}")
  expect (job?.engine.ship else "2") == "{@places[part]}"

  age = forecast.age_of_part(part)
  expect @ages[part] * hour <= age <= @hours_fitted[part] * hour
  if reads_hourly { expect age == @ages[part] * hour }
}

test "an age is between the true one and the time fitted, and exact with hourly readings" (
  events: List<Event>,
  reads_hourly: Bool,
) {
  var world = World {}
  for event in events { world.apply(event, reads_hourly) }

  forecast = world.forecast()
  expect forecast.problems.is_empty() and forecast.to_check.is_empty()
  expect forecast.jobs.size + forecast.stored.size == 3

  for part in 0..3 { world.check_part(forecast, part, reads_hourly) }
}

type Steps = List<Step> where it.size <= 40

test "a bad swap flags its own part until an overhaul clears it, and changes no other" (
  steps: Steps,
  reads_hourly: Bool,
) {
  var world = World {}
  world.play(steps, reads_hourly)

  forecast = world.forecast()
  expect forecast.jobs.size + forecast.stored.size + forecast.problems.size == 3
  for part in 0..3 {
    is_flagged = forecast.problems.any(((serial, _)) => serial == "{part}")
    expect is_flagged == world.has_bad_records(part)
    if is_flagged {
      expect forecast.has_flags()
    } else {
      world.check_part(forecast, part, reads_hourly)
    }
  }
}

// Each two readings in a row that one of the first engine's counters gave at different times.
fn World.neighbors(self) -> List<(Reading, Reading)> {
  var pairs = List<(Reading, Reading)>()
  for i in 1..@readings[0].size {
    (before, after) = (@readings[0][i], @readings[0][i - 1])
    if before.counter == after.counter and before.at < after.at { pairs.push((before, after)) }
  }

  pairs
}

type Events = List<Event> where it.size <= 40
type Miss = Int where 1 <= it <= 1000

test "one wrong reading between two good ones costs no later reading, and no part its age" (
  events: Events,
  reads_hourly: Bool,
  is_too_high: Bool,
  minutes_off: Miss,
  thirds_along: Pick,
) {
  var world = World {}
  world.apply(:move_part(0, 0), reads_hourly)
  for event in events { world.apply(event, reads_hourly) }
  unsent = world.forecast()

  for (before, after) in world.neighbors() {
    // A low reading may share its time with the one before, and a high one with the one after.
    into = (after.at - before.at) / 3 * (thirds_along + if is_too_high { 1 } else { 0 })
    miss = minutes_off * 60
    shown = if is_too_high { before.shown + into + hour + miss } else { before.shown - miss }
    if shown < 0 { continue }

    wrong = Reading { at: before.at + into, counter: before.counter, shown }
    forecast = world.forecast(extra: [wrong])
    expect forecast.jobs.map(job => job.last_read) == unsent.jobs.map(job => job.last_read)
    for part in 0..3 { expect forecast.age_of_part(part) >= world.ages[part] * hour }

    // If the high one would be right but for `before`, it's as if neither had been sent.
    if is_too_high
        and world.readings[0].first_where(reading => reading.at < before.at) is some(earlier)
        and earlier.counter == wrong.counter
        and wrong.shown - earlier.shown <= wrong.at - earlier.at + hour {
      var without = copy world
      without.readings[0].retain(reading => reading != before)
      expect to_check(forecast) == [:ahead_of_clock(wrong), :disputed(before)]
      expect Forecast { ..forecast, to_check: [] } == without.forecast()
      continue
    }

    expect to_check(forecast) == [
      if is_too_high {
        ReadingToCheck.ahead_of_clock(wrong)
      } else {
        ReadingToCheck.went_back(wrong)
      },
    ]
    could_be_new_counter = 0 <= after.shown - wrong.shown <= after.at - wrong.at
    if not could_be_new_counter { expect Forecast { ..forecast, to_check: [] } == unsent }
  }
}

// A wrong value that gains on no clock and doesn't go back can't be told from a true one. So this
// only asks that it moves no hours past the good readings on either side, but for rounding.
test "whatever one reading shows, a part that's there from the good one before to the next is safe" (
  events: Events,
  hours_apart: WorkHours,
  runs: [Bool; 6],
  reads_hourly: Bool,
  later: Events,
) {
  var world = World {}
  world.apply(:move_part(0, 0), reads_hourly)
  for event in events { world.apply(event, reads_hourly) }

  world.read_counter(0)
  before = world.readings[0][0]
  for i in 0..2 * hours_apart { world.pass_hour([runs[i], true], false) }
  world.read_counter(0)
  for event in later { world.apply(event, reads_hourly) }

  for shown in max(before.shown - hour, 0)..=before.shown + 8 * hour by hour / 2 {
    wrong = Reading { ..before, at: before.at + hours_apart * hour, shown }
    forecast = world.forecast(extra: [wrong])
    for part in 0..3 {
      expect forecast.age_of_part(part) >= (world.ages[part] - 1) * hour
    }
  }
}

test "a counter that ends far too high names just the parts that were there, and changes no hours" (
  steps: Steps,
  reads_hourly: Bool,
  is_spoiled: [Bool; 3],
) {
  var world = World {}
  for part in 0..2 { world.apply(:move_part(part, 0), reads_hourly) }
  world.play(steps, reads_hourly)

  var spoiled = copy world, expected = List<Text>()
  for counter, readings in world.readings[0].group_by(reading => reading.counter) {
    (first, last) = (readings[readings.size - 1], readings[0])
    if first.at == last.at or not is_spoiled[(counter.to_int() else 0) % 3] { continue }

    spoiled.readings[0].retain(reading => reading != last)
    spoiled.readings[0].push(Reading { ..last, shown: 9000 * hour })

    var serials = List<Text>()
    for part in 0..3 {
      since = max(first.at / hour, world.overhauled[part])
      for at in since..last.at / hour {
        if world.past_places[at][part] == 0 and not world.has_bad_records(part) {
          serials.push_unique("{part}")
        }
      }
    }

    if not serials.is_empty() {
      expected.push("0/main {counter} 9000.0 at {time_text(last.at)} {serials.join(", ")}")
    }
  }

  forecast = spoiled.forecast()
  expect rows(forecast, in_doubt_title) == expected.sorted()
  expect expected.is_empty() or forecast.has_flags()
  expect rows(world.forecast(), in_doubt_title).is_empty()

  spoiled.readings[0].retain(reading => reading.shown != 9000 * hour)
  unsent = spoiled.forecast()
  expect forecast.jobs == unsent.jobs and forecast.stored == unsent.stored
}

// ## The same fleet, played on into its voyage plans

// In each hour, an engine runs for `at_sea` or `in_port` half hours.
data Voyage { at_sea: Pick, in_port: Pick, stops: Stops }
type Stops = List<Stop> where it.size <= 5

// `arrives` is in hours from now. The other ports only service injectors.
data Stop { arrives: Offset, hours: Length, services_pumps: Bool }

// A part's limits. One that has never been overhauled reaches its month at the hour `month_ends`.
data Limits { hours: Length?, month_ends: Offset?, work_hours: WorkHours }

data Plan { voyages: [Voyage; 2], limits: [Limits; 3], margin: Length }

type Offset = Int where -3 <= it <= 30
type WorkHours = Int where 1 <= it <= 3

// Every overhaul is in the first 28 days of December 1969 or January 1970, which are equally long.
const month = 31 * 24

fn World.following(plan: Plan, steps: [Step], reads_hourly: Bool) -> World {
  var world = World {}
  for part, limits in plan.limits {
    if limits.month_ends is some(at) { world.overhauled[part] = max(at, 0) - month }
    world.apply(:move_part(part, part % 2), reads_hourly)
  }

  world.play(steps, reads_hourly)
  world
}

fn World.call_at(self, stop: Stop) -> Call {
  start = (@now + stop.arrives) * hour
  Call {
    port: "port {stop.hours}",
    stay: Period { start, end: start + stop.hours * hour },
    services: [if stop.services_pumps { "pump" } else { "injector" }],
  }
}

fn World.planned_records(self, plan: Plan) -> Records {
  var records = @records()
  for i, voyage in plan.voyages {
    records.ships[i].calls = voyage.stops.map(stop => @call_at(stop))
    records.ships[i].engines[0].duty = Duty {
      at_sea: voyage.at_sea * 12 * hour,
      in_port: voyage.in_port * 12 * hour,
    }
  }

  for i, limits in plan.limits {
    records.parts[i].work.length = limits.work_hours * hour
    records.parts[i].hour_limit = limits.hours.map(hours => (hours + 1) * hour)
    records.parts[i].month_limit = if limits.month_ends is none { none } else { 1 }
  }

  records
}

// The half hours of running in the hour that starts `wait` hours from now.
fn Voyage.rate(self, wait: Int) -> Int {
  if @stops.any(stop => stop.arrives <= wait < stop.arrives + stop.hours) { return @in_port }
  if @stops.any(stop => wait < stop.arrives + stop.hours) { return @at_sea }
  max(@at_sea, @in_port)
}

// Goes on half an hour at a time until a part of this age reaches a limit.
fn first_limit(part: Part, age: Int, voyage: Voyage, now: Int) -> Due? {
  month_ends = part.month_limit.map(_ => part.overhauled + month * hour)
  var worn = age
  for step in 0..=2 * month {
    at = now + step * hour / 2
    if month_ends is some(date) and date <= at { return Due { at: date, limit: :calendar } }
    if part.hour_limit is some(limit) and worn >= limit { return Due { at, limit: :hours } }
    worn += voyage.rate(step / 2) * hour / 4
  }

  none
}

// Whether the work could start at some hour before `due`, and be over when the ship leaves.
fn has_time_for(call: Call, part: Part, due: Int, now: Int) -> Bool {
  for start in now..min(due, call.stay.end) by hour {
    if call.stay.start <= start and start + part.work.length <= call.stay.end {
      return call.services.has(part.work.kind)
    }
  }

  false
}

fn check_placement(job: Job, calls: [Call], now: Int, margin: Int) {
  due = job.outlook.due?.at else Int.max_value()
  plan_ends = calls.map(call => Int(call.stay.end)).max() else now
  is_put_off = due > max(plan_ends, now) + margin
  in_time = calls.filter(call => has_time_for(call, job.outlook.part, due, now))
  match job.placement {
    :at_port(chosen, none) => {
      expect not is_put_off and in_time.has(chosen)
      expect in_time.all(call => call.stay.start <= chosen.stay.start)
    }
    :at_port(_, some(_)) | :no_room(_, _) => panic("no call has a limit")
    :no_port(_) => expect not is_put_off and in_time.is_empty()
    :after_plan => expect is_put_off
  }
}

test "a job is due when playing on reaches a limit, and goes to the last port before that" (
  plan: Plan,
  steps: Steps,
  reads_hourly: Bool,
) {
  world = World.following(plan, steps, reads_hourly)
  records = world.planned_records(plan)
  now = world.now * hour
  forecast = make(records, now, plan.margin * hour)

  for part in 0..3 {
    if world.has_bad_records(part) { continue }
    world.check_part(forecast, part, reads_hourly)
    listed = records.parts[part]
    age = forecast.age_of_part(part)
    job = forecast.jobs.first_where(each_job => each_job.outlook.part == listed) else {
      due = first_limit(listed, age, Voyage { at_sea: 0, in_port: 0, stops: [] }, now)
      expect forecast.stored.has(Outlook { part: listed, age, due })
      continue
    }

    voyage = plan.voyages[world.places[part]]
    expect job.outlook.due == first_limit(listed, age, voyage, now)
    check_placement(job, records.ships[world.places[part]].calls, now, plan.margin * hour)

    // Going by its true age, the part is within both limits when the work starts.
    if job.placement is :at_port(call, _) {
      true_due = first_limit(listed, world.ages[part] * hour, voyage, now)
      expect max(call.stay.start, now) < (true_due?.at else Int.max_value())
    }
  }
}

test "each part is printed once, with its true hours, its due time and its port" (
  plan: Plan,
  steps: Steps,
) {
  world = World.following(plan, steps, true)
  forecast = make(world.planned_records(plan), world.now * hour, plan.margin * hour)
  printed = tables(forecast).flat_map(((title, lines)) => lines[1..].map(cells => (title, cells)))

  for part in 0..3 {
    [(heading, cells)] =
      printed.filter(line => line.1[0] == "{part}") else panic("the part isn't there just once")
    row = cells.join(" ")
    is_flagged = world.has_bad_records(part)
    expect is_flagged == (heading == problems)
    if is_flagged { continue }

    expect row.starts_with("{part} pump {world.ages[part]}.0 ")
    expect (heading == "In storage") == (world.places[part] == 2)
    job = forecast.jobs.first_where(each_job => each_job.outlook.part.serial == "{part}")
      else continue
    if job.outlook.due is some(due) {
      when = if due.at <= forecast.now { "OVERDUE" } else { time_text(due.at) }
      expect row.contains(" {when} ({due.limit.name}) {world.places[part]}/main ")
    }

    expect heading.starts_with(match job.placement {
      :at_port(call, _) => "{world.places[part]} at {call.port}, {time_text(call.stay.start)} to "
      :no_room(_, _) => "FLAGGED: no room"
      :no_port(_) => "FLAGGED: no suitable port"
      :after_plan => "Due after"
    })
  }

  expect forecast.has_flags() == report.text(forecast).contains("FLAGGED")
}

test "the report is the same however the servers order their lists and duplicate records" (
  plan: Plan,
  steps: Steps,
  strays: List<(Pick, Pick, Length, Length)>,
  listed: Pick,
  seed: u64,
) {
  world = World.following(plan, steps, false)
  var records = world.planned_records(plan)
  records.parts.truncate(listed + 1)
  for (engine, counter, at, shown) in strays {
    records.ships[engine % 2].engines[0].readings.push(read(at, "{counter}", shown))
    records.swaps.push(swap_on("Sold {counter}", at, removed: "spare {shown}"))
    records.swaps.push(swap_on("Sold {counter}", 0, fitted: "spare {shown}"))
    records.parts.push_unique(pump("spare {shown}", 100))
  }

  printed = report.text(make(records, world.now * hour, plan.margin * hour))

  var rng = random.new(seed)
  records.swaps.append(records.swaps.filter(_ => rng.below(3) == 0))
  rng.shuffle(edit records.swaps)
  rng.shuffle(edit records.parts)
  rng.shuffle(edit records.ships)
  for edit each_ship in records.ships {
    rng.shuffle(edit each_ship.calls)
    edit readings = each_ship.engines[0].readings
    readings.append(readings.filter(_ => rng.below(3) == 0))
    rng.shuffle(edit readings)
  }

  expect report.text(make(records, world.now * hour, plan.margin * hour)) == printed
}
