import ./parts { Part }
import ./ports { Placement, Work }
import ./swaps { Move }
import ./units { Period, day }

const alba = EngineId { ship: "Alba", engine: "main" }

fn outlook(serial: Str, due_day: Int?) -> Outlook {
  work = Work { kind: "pump", length: hour }
  part = Part { serial, work, overhauled: 0, hour_limit: 500 * hour, month_limit: 12 }
  Outlook { part, age: 90 * hour + 1, due: due_day.map(n => Due { at: n * day, limit: :hours }) }
}

fn job(serial: Str, due_day: Int?, placement: Placement) -> Job {
  Job { outlook: outlook(serial, due_day), engine: alba, last_read: 0, placement }
}

fn call(port: Str, on_day: Int) -> Call {
  Call { port, stay: Period { start: on_day * day, end: (on_day + 1) * day }, services: [] }
}

test "flags come first, then each call with its most urgent job first" {
  jobs: List<Job> = [
    job("P1", none, :after_plan),
    job("P2", 9, :at_port(call("Hull", 7), none)),
    job("P3", 8, :at_port(call("Hull", 7), none)),
    job("P4", 10, :at_port(call("Oslo", 3), none)),
    job("P5", 2, :no_port(:none_planned)),
    job("P6", 1, :no_port(:held_at(call("Oslo", 3)))),
    job("P7", 9_000_000, :after_plan),
  ]
  expect text(Forecast { now: day, jobs, stored: [outlook("P8", 1)] }) == """
    Forecast at 1970-01-02 00:00. Times are UTC, and hours are the highest possible.

    FLAGGED: no suitable port before the limit
      Serial  Kind  Hours  Limit  Due                       Engine     Last reading      Next suitable port
      P6      pump   90.1  500.0  OVERDUE (hours)           Alba/main  1970-01-01 00:00  Oslo, 1970-01-04 00:00 to 1970-01-05 00:00
      P5      pump   90.1  500.0  1970-01-03 00:00 (hours)  Alba/main  1970-01-01 00:00  none planned

    Alba at Oslo, 1970-01-04 00:00 to 1970-01-05 00:00
      Serial  Kind  Hours  Limit  Due                       Engine     Last reading
      P4      pump   90.1  500.0  1970-01-11 00:00 (hours)  Alba/main  1970-01-01 00:00

    Alba at Hull, 1970-01-08 00:00 to 1970-01-09 00:00
      Serial  Kind  Hours  Limit  Due                       Engine     Last reading
      P3      pump   90.1  500.0  1970-01-09 00:00 (hours)  Alba/main  1970-01-01 00:00
      P2      pump   90.1  500.0  1970-01-10 00:00 (hours)  Alba/main  1970-01-01 00:00

    Due after the voyage plan
      Serial  Kind  Hours  Limit  Due                 Engine     Last reading
      P7      pump   90.1  500.0  after 9999 (hours)  Alba/main  1970-01-01 00:00
      P1      pump   90.1  500.0  not while idle      Alba/main  1970-01-01 00:00

    In storage
      Serial  Kind  Hours  Limit  Due
      P8      pump   90.1  500.0  OVERDUE (hours)

    """
}

test "jobs with no room follow those with no port, and a call names where its jobs were moved from" {
  jobs: List<Job> = [
    job("P1", 9, :at_port(call("Hull", 7), none)),
    job("P2", 9, :at_port(call("Oslo", 3), call("Hull", 7))),
    job("P3", 5, :at_port(call("Oslo", 3), none)),
    job("P4", 9, :no_room(call("Hull", 7), :none_with_room)),
    job("P5", 8, :no_room(call("Hull", 7), :held_at(call("Riga", 12)))),
    job("P6", 2, :no_port(:none_with_room)),
  ]
  expect text(Forecast { now: day, jobs, problems: [("P7", :not_listed(alba))] }) == """
    Forecast at 1970-01-02 00:00. Times are UTC, and hours are the highest possible.

    FLAGGED: no suitable port before the limit
      Serial  Kind  Hours  Limit  Due                       Engine     Last reading      Next suitable port
      P6      pump   90.1  500.0  1970-01-03 00:00 (hours)  Alba/main  1970-01-01 00:00  none with room

    FLAGGED: no room before the limit
      Serial  Kind  Hours  Limit  Due                       Engine     Last reading      Next suitable port
      P5      pump   90.1  500.0  1970-01-09 00:00 (hours)  Alba/main  1970-01-01 00:00  Riga, 1970-01-13 00:00 to 1970-01-14 00:00
      P4      pump   90.1  500.0  1970-01-10 00:00 (hours)  Alba/main  1970-01-01 00:00  none with room

    FLAGGED: can't be forecast
      Serial  Problem
      P7      fitted to Alba/main, but isn't in the list of parts

    Alba at Oslo, 1970-01-04 00:00 to 1970-01-05 00:00
      Serial  Kind  Hours  Limit  Due                       Engine     Last reading      Moved from
      P3      pump   90.1  500.0  1970-01-06 00:00 (hours)  Alba/main  1970-01-01 00:00  -
      P2      pump   90.1  500.0  1970-01-10 00:00 (hours)  Alba/main  1970-01-01 00:00  Hull, 1970-01-08 00:00 to 1970-01-09 00:00

    Alba at Hull, 1970-01-08 00:00 to 1970-01-09 00:00
      Serial  Kind  Hours  Limit  Due                       Engine     Last reading
      P1      pump   90.1  500.0  1970-01-10 00:00 (hours)  Alba/main  1970-01-01 00:00

    """
}

fn workshop(ship: Str, at: Call) -> Workshop {
  Workshop {
    ship,
    call: at,
    offered: 16 * hour - 36,
    booked: 8 * hour,
    held: 180,
    wanted: 1200 * hour,
  }
}

test "workshop hours follow the port calls, by ship and then in the calls' order" {
  long_stay = Call { ..call("Bergen", 3), stay: Period { start: 3 * day, end: 5 * day } }
  forecast = Forecast {
    now: day,
    jobs: [job("P1", none, :after_plan), job("P2", 9, :at_port(call("Hull", 7), none))],
    workshops: [
      workshop("Brae", call("Riga", 2)),
      workshop("Alba", call("Hull", 7)),
      workshop("Alba", long_stay),
      workshop("Alba", call("Oslo", 3)),
      workshop("Alba", call("Moss", 3)),
    ],
  }

  expect text(forecast) == """
    Forecast at 1970-01-02 00:00. Times are UTC, and hours are the highest possible.

    Alba at Hull, 1970-01-08 00:00 to 1970-01-09 00:00
      Serial  Kind  Hours  Limit  Due                       Engine     Last reading
      P2      pump   90.1  500.0  1970-01-10 00:00 (hours)  Alba/main  1970-01-01 00:00

    Workshop hours
      Ship  Call                                          Offered  Booked  Held  Free   Wanted
      Alba  Moss, 1970-01-04 00:00 to 1970-01-05 00:00      15.99    8.00  0.05  7.94  1200.00
      Alba  Oslo, 1970-01-04 00:00 to 1970-01-05 00:00      15.99    8.00  0.05  7.94  1200.00
      Alba  Bergen, 1970-01-04 00:00 to 1970-01-06 00:00    15.99    8.00  0.05  7.94  1200.00
      Alba  Hull, 1970-01-08 00:00 to 1970-01-09 00:00      15.99    8.00  0.05  7.94  1200.00
      Brae  Riga, 1970-01-03 00:00 to 1970-01-04 00:00      15.99    8.00  0.05  7.94  1200.00

    Due after the voyage plan
      Serial  Kind  Hours  Limit  Due             Engine     Last reading
      P1      pump   90.1  500.0  not while idle  Alba/main  1970-01-01 00:00

    """
}

test "each bad record is named, so that it can be found and mended" {
  move = Move { at: 0, engine: alba, is_fitting: true }
  reading = Reading { at: 0, counter: "A", shown: 5 * hour }
  forecast = Forecast {
    now: 0,
    problems: [
      ("P1", :conflict(:already_fitted(move))),
      ("P2", :conflict(:not_fitted(move))),
      ("P3", :conflict(:in_future(move))),
      ("P4", :overhauled_in_future(day)),
      ("P5", :in_unknown_engine(alba)),
      ("P6", :not_listed(alba)),
      ("P7", :conflict(:never_removed(move))),
    ],
    to_check: [
      (alba, :went_back(reading)),
      (alba, :ahead_of_clock(reading)),
      (alba, :disputed(reading)),
      (alba, :in_future(reading)),
    ],
    unknown_engines: Map.of_pairs([(EngineId { ship: "Sold", engine: "main" }, Set.of(["P8"]))]),
  }

  expect text(forecast) == """
    Forecast at 1970-01-01 00:00. Times are UTC, and hours are the highest possible.

    FLAGGED: can't be forecast
      Serial  Problem
      P1      fitted to Alba/main at 1970-01-01 00:00, but was already fitted
      P2      removed from Alba/main at 1970-01-01 00:00, but wasn't fitted there
      P3      has a swap in the future, at 1970-01-01 00:00
      P4      has an overhaul in the future, at 1970-01-02 00:00
      P5      fitted to Alba/main, which isn't in the fleet
      P6      fitted to Alba/main, but isn't in the list of parts
      P7      fitted to Alba/main at 1970-01-01 00:00, but then removed from elsewhere

    Records to check
      Engine     Problem
      Alba/main  counter A read 5.0 at 1970-01-01 00:00, which is less than before
      Alba/main  counter A read 5.0 at 1970-01-01 00:00, a gain of more hours than had passed
      Alba/main  counter A read 5.0 at 1970-01-01 00:00, which is too low if a later reading is right
      Alba/main  counter A read 5.0 at 1970-01-01 00:00, which is in the future
      Sold/main  isn't in the fleet, so parts were aged as if it ran nonstop

    """
}

fn in_doubt_on(ship: Str, engine: Str, counter: Str, shown: Int) -> (EngineId, CounterInDoubt) {
  reading = Reading { at: 0, counter, shown: shown * hour }
  (EngineId { ship, engine }, CounterInDoubt { first_read: -day, reading })
}

test "hours in doubt follow the other flags, by ship, engine and counter" {
  forecast = Forecast {
    now: 0,
    jobs: [job("P1", 9, :at_port(call("Hull", 7), none))],
    problems: [("P2", :not_listed(alba))],
    in_doubt: Map.of_pairs([
      (in_doubt_on("Alba II", "aux", "A", 7), Set.of(["P3"])),
      (in_doubt_on("Alba", "main", "B", 20), Set.of(["P9", "P10", "P1"])),
      (in_doubt_on("Alba", "main", "A", 1500), Set.of(["P1"])),
      (in_doubt_on("Alba", "aux", "C", 300), Set.of(["P4"])),
    ]),
  }

  expect text(forecast) == """
    Forecast at 1970-01-01 00:00. Times are UTC, and hours are the highest possible.

    FLAGGED: can't be forecast
      Serial  Problem
      P2      fitted to Alba/main, but isn't in the list of parts

    FLAGGED: hours in doubt
      Engine       Counter  Reading                     Parts
      Alba/aux     C        300.0 at 1970-01-01 00:00   P4
      Alba/main    A        1500.0 at 1970-01-01 00:00  P1
      Alba/main    B        20.0 at 1970-01-01 00:00    P1, P10, P9
      Alba II/aux  A        7.0 at 1970-01-01 00:00     P3

    Alba at Hull, 1970-01-08 00:00 to 1970-01-09 00:00
      Serial  Kind  Hours  Limit  Due                       Engine     Last reading
      P1      pump   90.1  500.0  1970-01-10 00:00 (hours)  Alba/main  1970-01-01 00:00

    """
}

test "a server's text can't forge a line or control the terminal" {
  printed =
    text(Forecast { now: 0, jobs: [job("P\n1", 9, :at_port(call("Hull\u{1b}[2J\n", 7), none))] })
  expect printed.lines().size == 5 and not printed.contains("\u{1b}")
}

test "a ship's report names it in the first line, which the name can't break" {
  expect text(Forecast { now: 0 }, "Cara")
    == "Forecast for Cara at 1970-01-01 00:00. Times are UTC, and hours are the highest possible.\n"

  printed = text(Forecast { now: 0 }, "Cara\u{1b}[2J\n")
  expect printed.lines().size == 1 and not printed.contains("\u{1b}")
}

test "hours are rounded up, by less than a tenth" (running: Seconds) {
  (whole, some(tenth)) = hours_text(running).cut('.') else panic("there's always a point")
  shown = ((whole.to_int() else -1) * 10 + (tenth.to_int() else -1)) * hour / 10
  expect tenth.size == 1 and running <= shown < running + hour / 10
}
