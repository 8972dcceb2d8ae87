#!/usr/bin/env python3
"""Runs the built program over real sockets, on the demo's fleet and on large ones."""
import os
import pathlib
import sys
import time

sys.path.insert(0, str(pathlib.Path(__file__).resolve().parent.parent / "demo"))
from demo import SMALL_FLEET, call, day, part, reading, run, swap


def sections(answers, *options, exit_code):
    """The words of each row of the report, under its section's title."""
    done = run([os.environ["PROGRAM"], *options], answers, capture_output=True, text=True)
    assert (done.returncode, done.stderr) == (exit_code, ""), (done.returncode, done.stderr)
    blocks = [block.splitlines() for block in done.stdout.split("\n\n")[1:]]
    return {lines[0].split(",")[0]: [row.split() for row in lines[2:]] for lines in blocks}


def check_demo():
    found = sections(SMALL_FLEET, exit_code=1)
    assert {title: [row[0] for row in rows] for title, rows in found.items()} == {
        "FLAGGED: no suitable port before the limit": ["IN-202"],
        "Alba at Rotterdam": ["IN-201"],
        "Alba at Algeciras": ["FP-101"],
        "Due after the voyage plan": ["FP-102"],
        "In storage": ["FP-103"],
    }, found


def check_large_fleet(in_doubt, ships=100, engines=4, days=3650, parts_per_engine=50):
    """Engines run 10 hours a day and are read daily. Every year, each part moves to the next ship.

    With `in_doubt`, each counter that has been replaced ends with a reading that's far too high.
    """
    names = [f"E{engine}" for engine in range(engines)]
    readings = [reading(n - days, f"C{n // 1000}", n % 1000 * 10) for n in range(days + 1)]
    readings += [reading(n - days, f"C{n // 1000 - 1}", 10000) for n in range(1000, days, 1000)]
    if in_doubt:
        for each in readings[days + 1:]:
            each["hours"] = 100000
    fleet, parts, swaps = [], [], []
    answers = {"/ships": {"ships": fleet}, "/parts": {"parts": parts}, "/swaps": {"swaps": swaps}}
    for ship in range(ships):
        fleet.append({"name": f"S{ship}", "engines": [{"name": name} for name in names]})
        calls = [call(f"Port{n}", n * 5, n * 5 + 1, "pump") for n in range(1, 60)]
        answers[f"/ships/S{ship}/voyage"] = {"calls": calls}
        for name in names:
            answers[f"/ships/S{ship}/engines/{name}/readings"] = {"readings": readings}
            for slot in range(parts_per_engine):
                serial = f"S{ship}-{name}-{slot}"
                parts.append(part(serial, "pump", -days, hour_limit=days * 10 + 300))
                for year in range(days // 365):
                    place = {"ship": f"S{(ship + year) % ships}", "engine": name}
                    swaps.append({"at": day(year * 365 - days), **place, "fitted": serial})
                    swaps.append({"at": day((year + 1) * 365 - days), **place, "removed": serial})
                swaps.pop()

    started = time.monotonic()
    found = sections(answers, exit_code=1 if in_doubt else 0)
    print(f"{len(parts)} parts and {len(swaps)} swaps took {time.monotonic() - started:.1f} s")

    # S50's parts ran on the counters in doubt of the nine ships before it.
    if in_doubt:
        aboard = {row[0] for row in found["S50 at Port2"]}
        named = [row for row in found["FLAGGED: hours in doubt"]
                 if row[0].startswith("S50/") or aboard & {word.rstrip(",") for word in row[6:]}]
        assert {row[0].split("/")[0] for row in named} == {f"S{n}" for n in range(41, 51)}
        assert sections(answers, "--ship", "S50", exit_code=1) == {
            "FLAGGED: hours in doubt": named,
            "S50 at Port2": found["S50 at Port2"],
            "Records to check": [row for row in found["Records to check"] if row[0].startswith("S50/")],
        }

    # The day before each reading that's set aside counts as 24 hours, and not 10.
    hours = days * 10
    if in_doubt:
        hours += days // 1000 * 14
        expected = []
        for ship in sorted(range(ships), key=str):
            for name in names:
                for counter in range(days // 1000):
                    years = range(counter * 1000 // 365, (counter + 1) * 1000 // 365 + 1)
                    serials = [f"S{(ship - year) % ships}-{name}-{slot}"
                               for year in years for slot in range(parts_per_engine)]
                    expected.append([f"S{ship}/{name}", f"C{counter}", ", ".join(sorted(serials))])
        doubts = found.pop("FLAGGED: hours in doubt")
        assert [[row[0], row[1], " ".join(row[6:])] for row in doubts] == expected
        assert len(found.pop("Records to check")) == len(expected)

    # The limit is 10.75 or 12.5 days away, and up to an hour or so has passed since the last reading.
    assert set(found) == {f"S{ship} at Port2" for ship in range(ships)}, list(found)
    rows = [row for rows in found.values() for row in rows]
    assert sorted(row[0] for row in rows) == sorted(each["serial"] for each in parts)
    assert all(0 <= float(row[2]) - hours <= 1.2 for row in rows)


def check_crowded_fleet(ships=100, parts_per_ship=200):
    """Each ship's parts all fall due after its 50th call of 59, and a call has room for three."""
    calls = [{**call(f"Port{n}", n * 5, n * 5 + 1, "pump"), "workshop_hours": 24.5}
             for n in range(1, 60)]
    fleet, parts, swaps = [], [], []
    answers = {"/ships": {"ships": fleet}, "/parts": {"parts": parts}, "/swaps": {"swaps": swaps}}
    places, hours = {}, []
    for ship in sorted(f"S{n}" for n in range(ships)):
        fleet.append({"name": ship, "engines": [{"name": "main"}]})
        answers[f"/ships/{ship}/voyage"] = {"calls": calls}
        answers[f"/ships/{ship}/engines/main/readings"] = {"readings": []}
        for slot in range(parts_per_ship):
            serial = f"{ship}-{slot:03}"
            parts.append(part(serial, "pump", 0, hour_limit=252 * 24))
            swaps.append({"at": day(0), "ship": ship, "engine": "main", "fitted": serial})
            if slot < 150:
                places[serial] = (f"{ship} at Port{50 - slot // 3}", "Port50," if slot >= 3 else None)
            else:
                next_port = f"Port{slot // 3 + 1}," if slot < 177 else "none"
                places[serial] = ("FLAGGED: no room before the limit", next_port)
        for n in range(1, 60):
            given = ["24.00", "0.00"] if n <= 50 else ["0.00", "24.00"]
            wanted = f"{parts_per_ship * 8 if n == 50 else 0}.00"
            hours.append([ship, f"Port{n},", "24.50", *given, "0.50", wanted])

    started = time.monotonic()
    found = sections(answers, exit_code=1)
    print(f"{len(parts)} parts at full calls took {time.monotonic() - started:.1f} s")

    assert [row[:2] + row[7:] for row in found.pop("Workshop hours")] == hours
    assert sum(len(rows) for rows in found.values()) == len(parts)
    assert places == {row[0]: (title, row[9] if row[9:] else None)
                      for title, rows in found.items() for row in rows}


def check_muddled_records(size=100_000):
    """Alba has a very long plan, a stopped counter that's reported hourly, and many corrections."""
    hourly = [reading(-n / 24, counter, hours)
              for n in range(size + 1) for counter, hours in [("A", 1000), ("B", (size - n) / 2)]]
    corrected = [reading(at, "A", n / 100) for at in (-200, 0) for n in range(size + 1)]
    calls = [{**call("Cork", n, n + 1), "workshop_hours": 8} for n in range(-size, -1)]
    engines = ["aux", "main"]
    answers = {
        **SMALL_FLEET,
        "/ships/Alba/engines/main/readings": {"readings": hourly},
        "/ships/Alba/engines/aux/readings": {"readings": corrected},
        "/ships/Alba/voyage": {"calls": calls},
        "/parts": {"parts": [part(name, "pump", -200, hour_limit=4000) for name in engines]},
        "/swaps": {"swaps": [swap(-200, name, fitted=name) for name in engines]
                   + [swap(0, name, removed=name) for name in engines]},
    }

    started = time.monotonic()
    found = sections(answers, exit_code=0)
    print(f"{size} repeats, corrections and calls took {time.monotonic() - started:.1f} s")

    assert {row[0]: row[2] for row in found["In storage"]} == {"aux": "1000.0", "main": "2400.0"}
    assert [row[-1] for row in found["Records to check"] if row[0] == "Alba/main"] == ["replaced"]


check_demo()
check_large_fleet(in_doubt=False)
check_large_fleet(in_doubt=True)
check_crowded_fleet()
check_muddled_records()
