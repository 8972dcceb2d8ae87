# Engine Jobs Before Port

A command for shore engineers. It rebuilds the running hours of each serial-numbered part from counter readings and swap records, forecasts when the part reaches its hour or calendar limit, and lists the overhaul under the last suitable port call. A job with no such call is flagged.

## Running it

    stet build
    python3 demo/demo.py tmp/main    # a made-up fleet, served locally

For real servers, set `FLEET_URL` and `MAINTENANCE_URL`, and run `tmp/main`. If `FLEET_TOKEN` or `MAINTENANCE_TOKEN` is set, it's sent to that server as a bearer token. The program only reads. Part of the demo's report:

    Alba at Algeciras, 2027-01-19 15:00 to 2027-01-20 15:00
      Serial  Kind   Hours   Limit  Due                       Engine     Last reading
      FP-101  pump  3648.3  4000.0  2027-01-25 07:00 (hours)  Alba/main  2027-01-05 15:00

- **Hours** are the highest possible since the last overhaul. Where no counter says otherwise, as after the last reading, the engine is taken to have run nonstop, so a fresh reading can win back time.
- **A reading that's lower than the last one used** from its counter is set aside as mistyped if the engine's next reading is from that counter too, isn't in the future, is at least the last one used, and gains more hours on the low one than have passed between them. Hours, due times and ports are then as if it had never been sent. Any other low reading is taken for a new counter. Either way it's listed under "Records to check", and raises no flag. The rule doesn't cover a counter's first reading, or two low ones in a row, so those can still cost the good readings after them.
- **A suitable call** services that kind of part, lasts long enough for the work, and lets it start before the limit.
- **A job that's due more than 30 days after the voyage plan ends** is listed apart, since its last port may not be planned yet. `--margin DAYS` changes the 30.

| Exit code | Meaning |
|-|-|
| 0 | Nothing is flagged |
| 1 | A job has no port before its limit, or a part can't be forecast. The demo ends this way |
| 2 | A setting or an option is wrong |
| 3 | A server couldn't be read, or sent something invalid. There's no report |
| 4 | The report couldn't be written |

## What the servers send

Each `GET` returns one JSON object, with its list in any order. Times are RFC 3339, and hours have at most two decimal places. A field marked `?` is optional, and unknown fields are ignored.

| Server | Path | Body |
|-|-|-|
| Fleet | `/ships` | `{ships: [{name, engines: [{name, hours_per_day_at_sea?, hours_per_day_in_port?}]}]}` |
| Fleet | `/ships/SHIP/engines/ENGINE/readings` | `{readings: [{at, counter, hours}]}` |
| Fleet | `/ships/SHIP/voyage` | `{calls: [{port, arrives, departs, services: [KIND]}]}` |
| Maintenance | `/parts` | `{parts: [{serial, kind, overhauled, work_hours, hour_limit?, month_limit?}]}` |
| Maintenance | `/swaps` | `{swaps: [{at, ship, engine, removed?, fitted?}]}` |

- An engine's planned hours per day are 24 unless they're given.
- A reading's `at` is when it was taken, and `counter` is a text that names the counter. A replacement has a new name. Read both counters at the same time, or the gap between them counts as nonstop running.
- `overhauled` is when the part was last overhauled, or was new. It needs at least one limit.
- `removed` and `fitted` are serials, and a swap needs at least one. A part that isn't fitted is in storage.

## What's proved and what's tested

Proved, for every calculation that finishes:
- The hours that a part is given for its stays in an engine are never fewer than it really ran there, whenever the engine ran and however its counters were replaced. That assumes that no counter missed any running between two of its own readings, which a mistyped reading or an unreported replacement can make untrue.
- Those hours are never more than the length of the stays.
- Given a part's age, its engine's planned running and its calendar date, it's due at the first limit that it reaches, to within a second and never later.
- Given the due time, a job is listed under a call where it can be done in time, and no such call arrives later. It's flagged just when there's no such call. The exception is a job that's due beyond the margin, which is always listed apart.

Only tested:
- Finding a part's stays from the swaps, and adding up its engines. Generated fleets are played out hour by hour, and compared with each part's true age.
- That the hours are no higher than the readings allow, and that the order of reports makes no difference.
- Setting a mistyped reading aside. With one wrong reading put into a generated fleet, no good reading is lost and no part is too young. Unless it could be a new counter, the forecast is the same as without it.
- Turning the voyage plan into planned running, and adding months to a date.
- Handling bad records, that every part is in the report, and the report's text.
- The calls to the servers, including failures, and the exit codes. A script runs the built program on 100 ships with 20,000 parts and ten years of daily readings, which takes it about 5 seconds and 250 MB.
