// The command, which fetches the records, makes the forecast and prints it.
import cli
import io
import tasks
import ./fleet_server
import ./forecast { Forecast, Records }
import ./maintenance_server
import ./one_ship
import ./report
import ./units { Time, day, time_of }

// Lists each overhaul under the last suitable port call with room before it falls due.
// FLEET_URL and MAINTENANCE_URL say where the two servers are.
data Options {
  margin: Days = 30,  // also place jobs due up to N days after a voyage plan ends
  ship: Text?,        // print only this ship's report, and exit with 1 only for its flags
}

Options is cli.Cli { ship as "--ship NAME" }

type Days = Int where 0 <= it <= 36_500

// Each holds the message for the user.
type Failure =
  | bad_setting(LogLine)
  | unknown_ship(LogLine)
  | unreadable_server(LogLine)
  | lost_output(LogLine)

table exit_code(failure: Failure) -> u8 {
  :bad_setting(_)       => 2
  :unknown_ship(_)      => 2
  :unreadable_server(_) => 3
  :lost_output(_)       => 4
}

// It's all or nothing, since a report with a ship or a swap left out would look complete.
fn fetch_records() -> Records {
  claim if succeeds {
    (any fleet_server.FleetServer.ships(_) returned ships { identical(ships, result.ships) })
      and (any maintenance_server.MaintenanceServer.parts(_) returned parts {
        identical(parts, result.parts)
      })
      and (any maintenance_server.MaintenanceServer.swaps(_) returned swaps {
        identical(swaps, result.swaps)
      })
  }

  fleet = fleet_server.from_settings() catch e { fail Failure.bad_setting("{e}") }
  maintenance = maintenance_server.from_settings() catch e { fail Failure.bad_setting("{e}") }

  (ships, (parts, swaps)) = tasks.all(
    () => fleet.ships() catch e {
      fail Failure.unreadable_server("can't read the fleet server: {e}")
    },
    () => (maintenance.parts(), maintenance.swaps()) catch e {
      fail Failure.unreadable_server("can't read the maintenance server: {e}")
    },
  )
  Records { ships, parts, swaps }
}

fn forecast_for(options: Options, records: Records, now: Time) -> Forecast {
  claim fails
    == (options.ship is some(wanted) and every ship in records.ships { ship.name != wanted })

  fleet = forecast.make(records, now, options.margin * day)
  name = options.ship else return fleet
  if not records.ships.any(ship => ship.name == name) {
    fail Failure.unknown_ship("the fleet has no ship named {name}")
  }

  one_ship.narrow(fleet, records.swaps, name)
}

fn run(options: Options) -> u8 {
  // Nothing is printed unless both servers were read.
  claim before io.write_stdout(_) { fetch_records returned _ }

  // What's printed is the report of the forecast for those records, and the exit code tells of
  // flags.
  claim if succeeds {
    any fetch_records() returned fetched {
      any Clock.now() returned now {
        fleet = forecast.make(fetched, time_of(now), options.margin * day)
        outcome = if options.ship is some(name) {
          one_ship.narrow(fleet, fetched.swaps, name)
        } else {
          fleet
        }

        io.printed() == report.text(outcome, options.ship).bytes
          and result == if outcome.has_flags() { 1 } else { 0 }
      }
    }
  }

  records = fetch_records()

  // The clock is read last, so that a record made during the fetch isn't in the future.
  outcome = forecast_for(options, records, time_of(Clock.now()))
  io.write_stdout(report.text(outcome, options.ship)) catch e {
    fail Failure.lost_output("the report was lost: {e}")
  }

  if outcome.has_flags() { 1 } else { 0 }
}

fn main() -> u8 {
  claim never uses Stdout except [run, cli.read, cli.report]
  claim after cli.read<Options>(_, _, _, _, _) returned given { run(options: given) called }
  claim every run(_) returned code { result == code }
  claim if run failed _ { result >= 2 }

  options = cli.read<Options>("engine-jobs", reject_repeats: true) catch e { return cli.report(e) }
  run(options) catch failure {
    match failure {
      :bad_setting(line) | :unknown_ship(line) | :unreadable_server(line) | :lost_output(line) =>
        io.report(exit_code(failure), "engine-jobs: {line}")
    }
  }
}
