#!/usr/bin/env python3
"""Runs the program against a small made-up fleet: demo.py PROGRAM [OPTIONS]"""
import datetime
import http.server
import json
import os
import subprocess
import sys
import threading

START = datetime.datetime.now(datetime.timezone.utc).replace(minute=0, second=0, microsecond=0)


def day(offset):
    """The time that's so many days from the start of this hour."""
    return (START + datetime.timedelta(days=offset)).isoformat()


def run(command, answers, **options):
    """Runs the command while one local server, which stands in for both, gives these answers."""
    bodies = {path: json.dumps(answer).encode() for path, answer in answers.items()}

    class Handler(http.server.BaseHTTPRequestHandler):
        def do_GET(self):
            body = bodies[self.path]
            self.send_response(200)
            self.send_header("Content-Length", str(len(body)))
            self.end_headers()
            self.wfile.write(body)

        def log_message(self, *_):
            pass

    class Server(http.server.ThreadingHTTPServer):
        request_queue_size = 64

    with Server(("127.0.0.1", 0), Handler) as server:
        threading.Thread(target=server.serve_forever, daemon=True).start()
        url = f"http://127.0.0.1:{server.server_port}"
        settings = {**os.environ, "FLEET_URL": url, "MAINTENANCE_URL": url}
        return subprocess.run(command, env=settings, timeout=120, **options)


def reading(at, counter, hours):
    return {"at": day(at), "counter": counter, "hours": hours}


def call(port, arrives, departs, *services):
    return {"port": port, "arrives": day(arrives), "departs": day(departs), "services": services}


def part(serial, kind, overhauled, **limits):
    return {"serial": serial, "kind": kind, "overhauled": day(overhauled), "work_hours": 8, **limits}


def swap(at, engine, **serials):
    return {"at": day(at), "ship": "Alba", "engine": engine, **serials}


SMALL_FLEET = {
    "/ships": {"ships": [{"name": "Alba", "engines": [
        {"name": "main", "hours_per_day_in_port": 0},
        {"name": "aux", "hours_per_day_at_sea": 6, "hours_per_day_in_port": 18},
    ]}]},
    "/ships/Alba/engines/main/readings": {"readings": [
        reading(-200, "C1", 41000), reading(-60, "C1", 43500),
        reading(-60, "C2", 0), reading(-2, "C2", 1100),
    ]},
    "/ships/Alba/engines/aux/readings": {"readings": [
        reading(-200, "C7", 8000), reading(-100, "C7", 8900), reading(-5, "C7", 9750),
    ]},
    "/ships/Alba/voyage": {"calls": [
        call("Rotterdam", 4, 6, "pump", "injector"),
        call("Algeciras", 12, 13, "pump"),
        call("Santos", 27, 30, "pump", "injector"),
    ]},
    "/parts": {"parts": [
        part("FP-101", "pump", -210, hour_limit=4000),
        part("FP-102", "pump", -210, hour_limit=4000, month_limit=24),
        part("FP-103", "pump", -400, hour_limit=4000),
        part("IN-201", "injector", -210, hour_limit=4000),
        part("IN-202", "injector", -210, hour_limit=1880),
    ]},
    "/swaps": {"swaps": [
        swap(-200, "main", fitted="FP-101"), swap(-200, "main", fitted="IN-201"),
        swap(-200, "aux", fitted="FP-103"), swap(-200, "aux", fitted="IN-202"),
        swap(-30, "aux", removed="FP-103", fitted="FP-102"),
    ]},
}

if __name__ == "__main__":
    sys.exit(run(sys.argv[1:], SMALL_FLEET).returncode)
