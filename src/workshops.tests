// It's now hour 0, and every engine is planned to run nonstop.
import random
import ./counters { Reading }
import ./forecast { Records, Ship }
import ./helpers {
  Fitted, alba, call_at, due, forecast_of, hours, no_port, no_room, outline, plan, printed,
  records_of, ship,
}
import ./report
import ./units { Period, Seconds, day, hour }

fn three_pumps() -> List<Fitted> { [due("P1", 250), due("P2", 260), due("P3", 270)] }

test "the job that's due last is brought forward from a full call" {
  outcome = alba(plan(vigo: 16, cork: 16), three_pumps())
  expect outline(outcome) == ["Alba at Vigo: P3 (Cork)", "Alba at Cork: P1, P2"]
  expect hours(outcome)
    == ["Alba Vigo 16.00 8.00 0.00 8.00 0.00", "Alba Cork 16.00 16.00 0.00 0.00 24.00"]
  expect not outcome.has_flags()
}

test "a job has to fit whole" {
  var calls = plan(vigo: 16)
  calls[1].workshop_limit = 16 * hour - hour / 100
  outcome = alba(calls, three_pumps())
  expect outline(outcome) == ["Alba at Vigo: P2 (Cork), P3 (Cork)", "Alba at Cork: P1"]
  expect hours(outcome)
    == ["Alba Vigo 16.00 16.00 0.00 0.00 0.00", "Alba Cork 15.99 8.00 0.00 7.99 24.00"]
}

test "a call with no limit takes every job" {
  outcome = alba(plan(vigo: 16), three_pumps())
  expect outline(outcome) == ["Alba at Cork: P1, P2, P3"]
  expect hours(outcome) == ["Alba Vigo 16.00 0.00 0.00 16.00 0.00"]
}

test "jobs that are due together go by serial, and those left over are flagged" (seed: u64) {
  var fitted = ["P1", "P2", "P3", "P4"].map(serial => due(serial, 250)), rng = random.new(seed)
  rng.shuffle(edit fitted)
  outcome = alba(plan(vigo: 8, cork: 8, oslo: 8), fitted)
  expect outline(outcome)
    == ["{no_room}: P3 (Oslo), P4 (none with room)", "Alba at Vigo: P2 (Cork)", "Alba at Cork: P1"]
  expect hours(outcome) == [
    "Alba Vigo 8.00 8.00 0.00 0.00 0.00",
    "Alba Cork 8.00 8.00 0.00 0.00 32.00",
    "Alba Oslo 8.00 0.00 8.00 0.00 0.00",
  ]
  expect outcome.has_flags()
}

test "the job with the fewest choices is booked first" {
  var calls = plan(vigo: 8, cork: 8)
  calls[0].services = ["pump"]
  outcome = alba(calls, [due("P1", 250), due("J1", 280)])
  expect outline(outcome) == ["Alba at Vigo: P1 (Cork)", "Alba at Cork: J1"]
  expect not outcome.has_flags()
}

test "a call that's sent twice is one choice" {
  var calls = plan(cork: 8)
  calls.push(Call { ..calls[0], services: ["pump"] })
  outcome = alba(calls, [due("P1", 250), due("J1", 280)])
  expect outline(outcome) == ["Alba at Vigo: J1 (Cork)", "Alba at Cork: P1"]
}

test "a ship's engines and kinds share a call's hours, and two ships don't" {
  ships = [ship("Brae", [call_at("Cork", 200, 8)]), ship("Alba", plan(cork: 12))]
  fitted = [
    due("P1", 250),
    due("P2", 260, engine: "aux"),
    due("J1", 270, work: 4),
    due("P3", 250, on: "Brae"),
  ]
  outcome = forecast_of(records_of(ships, fitted))
  expect outline(outcome) == ["Alba at Vigo: P2 (Cork)", "Alba at Cork: P1, J1", "Brae at Cork: P3"]
  expect hours(outcome)
    == ["Alba Cork 12.00 12.00 0.00 0.00 20.00", "Brae Cork 8.00 8.00 0.00 0.00 8.00"]
  expect not outcome.has_flags()
}

test "a call that's under way offers all its hours, and a job after the plan takes none" {
  calls = [call_at("Brest", -100, 40), call_at("Vigo", -14, 16), call_at("Oslo", 300, 8)]
  outcome = alba(calls, [due("P1", 50), due("P2", 50), due("P3", 2000)])
  expect outline(outcome) == ["Alba at Vigo: P1, P2", "Due after the voyage plan: P3"]
  expect hours(outcome)
    == ["Alba Vigo 16.00 16.00 0.00 0.00 16.00", "Alba Oslo 8.00 0.00 0.00 8.00 0.00"]
  expect not outcome.has_flags()
}

test "a ship with no engines has its rows too, but not for a call that it's leaving now" {
  calls = [call_at("Brest", -24, 40), call_at("Vigo", -23, 16)]
  outcome = forecast_of(records_of([Ship { name: "Alba", engines: [], calls }], []))
  expect hours(outcome) == ["Alba Vigo 16.00 0.00 0.00 16.00 0.00"]
}

test "the rule may flag a job that another arrangement would fit" {
  outcome = alba(plan(vigo: 12, cork: 8), [due("P1", 250, work: 4), due("P2", 260), due("P3", 270)])
  expect outline(outcome) == ["{no_room}: P3 (Oslo)", "Alba at Vigo: P2 (Cork)", "Alba at Cork: P1"]
  expect hours(outcome)
    == ["Alba Vigo 12.00 8.00 0.00 4.00 0.00", "Alba Cork 8.00 4.00 0.00 4.00 20.00"]
  expect outcome.has_flags()
}

test "a late job gets the first room that the jobs on time have left" {
  fitted = [due("P1", 50), due("P2", 150), due("V1", 50)]
  outcome = alba(plan(vigo: 8, cork: 8), fitted)
  expect outline(outcome) == ["{no_port}: P1 (Cork), V1 (none planned)", "Alba at Vigo: P2"]
  expect hours(outcome)
    == ["Alba Vigo 8.00 8.00 0.00 0.00 8.00", "Alba Cork 8.00 0.00 8.00 0.00 0.00"]
  expect outcome.has_flags()

  full = alba(plan(vigo: 8, cork: 0, oslo: 0), fitted)
  expect hours(full)[1..]
    == ["Alba Cork 0.00 0.00 0.00 0.00 0.00", "Alba Oslo 0.00 0.00 0.00 0.00 0.00"]
  expect outline(full) == ["{no_port}: P1 (none with room), V1 (none planned)", "Alba at Vigo: P2"]
}

test "room is held for the soonest due, and then by serial" {
  fitted = [due("P3", 50), due("P2", 50), due("P9", 40), due("P4", 60, work: 2)]
  expect outline(alba(plan(vigo: 10, cork: 8, oslo: 7), fitted))
    == ["{no_port}: P9 (Vigo), P2 (Cork), P3 (none with room), P4 (Vigo)"]
}

test "parts that are past their hours go by serial, after one that's past its date" {
  var records = records_of(
    [ship("Alba", plan(vigo: 8, cork: 8))],
    [due("P1", 40), due("P2", 10), due("P3", 4000)],
  )
  records.parts[2].overhauled = -40 * day
  records.parts[2].month_limit = 1
  expect outline(forecast.make(records, 50 * hour, 30 * day))
    == ["{no_port}: P3 (Vigo), P1 (Cork), P2 (Oslo)"]
}

test "a part whose hours are in doubt is booked like any other" {
  var records = records_of([ship("Alba", plan(cork: 8))], [due("P1", 250), due("P2", 260)])
  records.ships[0].engines[0].readings = [
    Reading { at: 0, counter: "A", shown: 0 },
    Reading { at: 10 * hour, counter: "A", shown: 900 * hour },
  ]
  expect outline(forecast.make(records, 10 * hour, 30 * day)) == [
    "FLAGGED: hours in doubt: Alba/main",
    "Alba at Vigo: P2 (Cork)",
    "Alba at Cork: P1",
    "Records to check: Alba/main",
  ]
}

// ## Small, crowded fleets, against a slow model of the rule

// All of these are in hours. There are few values, so that ties and full calls are common.
data Stop { arrives: Arrival, stays: Stay, offers: Offer, services: Services, is_repeated: Bool }
data Overhaul { is_pump: Bool, in_aux: Bool, limit: Limit, work: WorkHours }
data Voyage { stops: [Stop; 5], overhauls: [Overhaul; 8], stop_count: StopCount }

type Arrival = Int where -2 <= it <= 6
type Stay = Int where 2 <= it <= 4
type Offer = Int where -1 <= it <= 6  // -1 is no limit.
type Services = both | pumps | injectors
type Limit = Int where 1 <= it <= 12
type WorkHours = Int where 1 <= it <= 3
type StopCount = Int where 0 <= it <= 9  // Most voyages have all five.

const ship_names: List<Text> = ["Alba", "Brae"]

// Each call has a port of its own, and their names aren't in the list's order.
fn Voyage.calls(self) -> List<Call> {
  List.filled_by(min(@stop_count, 5), i => {
    stop = @stops[i]
    Call {
      port: ["Oslo", "Cork", "Vigo", "Brest", "Riga"][i],
      stay: Period { start: stop.arrives * hour, end: (stop.arrives + stop.stays) * hour },
      services: match stop.services {
        :both => ["pump", "injector"]
        :pumps => ["pump"]
        :injectors => ["injector"]
      },
      workshop_limit: Seconds.of(stop.offers * hour),
    }
  })
}

fn Voyage.fitted(self, name: Str) -> List<Fitted> {
  List.filled_by(@overhauls.size, i => {
    overhaul = @overhauls[i]
    serial = "{if overhaul.is_pump { "P" } else { "J" }}{i * 3 % 8}{name}"
    due(serial, overhaul.limit, overhaul.work, name, if overhaul.in_aux { "aux" } else { "main" })
  })
}

fn fleet_of(voyages: [Voyage; 2]) -> Records {
  var ships = List<Ship>(), fitted = List<Fitted>()
  for i, voyage in voyages {
    var calls = voyage.calls()
    for j, call in voyage.calls() {
      if voyage.stops[j].is_repeated and call.workshop_limit is none { calls.push(call) }
    }

    ships.push(ship(ship_names[i], calls))
    fitted += voyage.fitted(ship_names[i])
  }

  records_of(ships, fitted)
}

// The numbers in the lists are places in the ship's calls.
data ModelJob { serial: Text, due: Int, work: Int, suitable: List<Int>, choices: List<Int> }

// Each serial's section and last cell, and the rows of "Workshop hours".
data Expected { places: Map<Text, (Text, Text)> = Map(), hours: List<Text> = [] }

// The margin is zero.
fn Expected.add_ship(edit self, name: Str, voyage: Voyage) {
  calls = voyage.calls().sorted_by(call => (call.stay.start, call.stay.end, call.port))
  var jobs = List<ModelJob>()
  for one in voyage.fitted(name) {
    (part, limit) = (one.part, one.part.hour_limit else panic("each has an hour limit"))
    if calls.all(call => limit > call.stay.end) {
      @places[part.serial] = ("Due after the voyage plan", "-")
      continue
    }

    suitable = List.filled_by(calls.size, i => i).filter(i => {
      calls[i].services.has(part.work.kind)
        and calls[i].stay.end - max(calls[i].stay.start, 0) >= part.work.length
    })

    choices = suitable.filter(i => calls[i].stay.start < limit)
    jobs.push(ModelJob {
      serial: part.serial,
      due: limit,
      work: part.work.length,
      suitable,
      choices,
    })
  }

  var free = calls.map(call => Int(call.workshop_limit else (1000 * hour)))
  var booked = calls.map(_ => 0), held = calls.map(_ => 0), flagged = List<ModelJob>()
  for job in jobs.sorted_by(job => (job.choices.size, job.due, job.serial)) {
    at = job.choices.last_where(i => free[i] >= job.work) else {
      flagged.push(job)
      continue
    }

    free[at] -= job.work
    booked[at] += job.work
    last = job.choices[job.choices.size - 1]
    @places[job.serial] =
      ("{name} at {calls[at].port}", if at == last { "-" } else { calls[last].port })
  }

  for job in flagged.sorted_by(job => (job.due, job.serial)) {
    var next: Text = if job.suitable.is_empty() { "none planned" } else { "none with room" }
    if job.suitable.first_where(i => free[i] >= job.work) is some(at) {
      free[at] -= job.work
      held[at] += job.work
      next = calls[at].port
    }

    @places[job.serial] = (if job.choices.is_empty() { no_port } else { no_room }, next)
  }

  for i, call in calls {
    if call.workshop_limit is some(offered) and call.stay.end > 0 {
      wanted = jobs.filter(job => job.choices.last() == i).sum(job => job.work)
      figures = [Int(offered), booked[i], held[i], free[i], wanted].map(work => "{work / hour}.00")
      @hours.push("{name} {call.port} {figures.join(" ")}")
    }
  }
}

test "the report agrees with the model, however the servers order their lists" (
  voyages: [Voyage; 2],
  seed: u64,
) {
  var expected = Expected {}
  for i, voyage in voyages { expected.add_ship(ship_names[i], voyage) }

  var records = fleet_of(voyages)
  outcome = forecast.make(records, 0, 0)
  var places = Map<Text, (Text, Text)>()
  for (title, rows) in printed(outcome) {
    if title == "Workshop hours" { continue }
    for cells in rows {
      expect not places.has(cells[0])
      places[cells[0]] = (title, cells.get(7) else "-")
    }
  }

  expect places == expected.places
  expect hours(outcome) == expected.hours
  expect outcome.has_flags() == places.any((_, place) => place.0.starts_with("FLAGGED"))

  var rng = random.new(seed)
  rng.shuffle(edit records.parts)
  rng.shuffle(edit records.swaps)
  rng.shuffle(edit records.ships)
  for edit each_ship in records.ships {
    rng.shuffle(edit each_ship.engines)
    rng.shuffle(edit each_ship.calls)
  }

  expect report.text(forecast.make(records, 0, 0)) == report.text(outcome)
}

test "with the hours that are wanted, every job is booked as if there were no limits" (
  voyages: [Voyage; 2],
) {
  records = fleet_of(voyages)
  outcome = forecast.make(records, 0, 0)

  var ordered = copy records, unlimited = copy records
  for i, each_ship in records.ships {
    for j, call in each_ship.calls {
      row = outcome.workshops.first_where(one => one.ship == each_ship.name and one.call == call)
      ordered.ships[i].calls[j].workshop_limit = row.map(one => Seconds(one.wanted))
      unlimited.ships[i].calls[j].workshop_limit = none
    }
  }

  (supplied, plain) = (forecast.make(ordered, 0, 0), forecast.make(unlimited, 0, 0))
  expect outline(supplied).filter(line => not line.starts_with(no_port))
    == outline(plain).filter(line => not line.starts_with(no_port))
  expect supplied.workshops.all(one => one.booked == one.offered and one.held == 0)
  expect outcome.jobs.map(job => job.outlook) == plain.jobs.map(job => job.outlook)
}
