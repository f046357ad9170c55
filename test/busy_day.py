#!/usr/bin/env python3
# Runs the built program, $PROGRAM, over real sockets on a day far busier than any airport's, and
# compares the records that it leaves with the times that the day was made from.
import datetime
import http.server
import json
import os
import random
import subprocess
import threading

FLIGHT_COUNT = 5000
EVENTS = ["off_block", "airborne", "landed", "on_block"]
DATE = "2025-03-01"  # A ruling has to be in the past, by the real clock.
MIDNIGHT = datetime.datetime.fromisoformat(DATE)
rng = random.Random(1)


def timestamp(minute):
    return (MIDNIGHT + datetime.timedelta(minutes=minute)).strftime("%Y-%m-%dT%H:%M:%SZ")


def hhmm(minute):
    return f"{minute // 60 % 24:02}{minute % 60:02}"


# Returns a flight's messages, and the kind and time that each event should end up with.
def make_flight(flight, has_conflict):
    scheduled = rng.randrange(24 * 60)
    true_minutes = sorted(rng.sample(range(scheduled, scheduled + 300), len(EVENTS)))
    if has_conflict:
        true_minutes[:2] = true_minutes[1], true_minutes[0]

    messages, expected = [], {}
    for event, minute in zip(EVENTS, true_minutes):
        # The revised estimate is issued after the actual, and still mustn't replace it.
        reports = [("estimate", minute + 20, scheduled - 60), ("estimate", minute + 5, minute + 9)]
        if has_conflict or rng.random() < 0.8:
            reports.append(("actual", minute, minute + 1))

        expected[event] = (reports[-1][0], timestamp(reports[-1][1]))
        for kind, time, issued in reports:
            message = {
                "flight": flight,
                "event": event,
                "kind": kind,
                "time": rng.choice([hhmm, timestamp])(time),
                "reference": timestamp(scheduled),
                "issued": timestamp(issued),
                "source": "the tower's electronic flight strips, by way of the airport's hub",
            }
            messages += [message] * rng.choice([1, 2])

    return messages, {} if has_conflict else expected


feed, expected_times, records = [], {}, {}
for number in range(FLIGHT_COUNT):
    flight = f"RG{number}"
    messages, expected_times[flight] = make_flight(flight, has_conflict=number % 50 == 0)
    feed += messages
    records[flight] = {"revision": 1, "times": {}}

rng.shuffle(feed)
assert len(json.dumps(feed)) > 16 << 20  # That's all that an HTTP client reads by default.

is_down = False


class Servers(http.server.BaseHTTPRequestHandler):
    protocol_version = "HTTP/1.1"
    disable_nagle_algorithm = True

    def do_GET(self):
        if self.path == f"/feed/days/{DATE}/messages":
            self.reply(200, {"messages": feed})
        elif is_down:
            self.reply(503, {})
        else:
            self.reply(200, records[self.flight()])

    def do_POST(self):
        correction = json.loads(self.rfile.read(int(self.headers["Content-Length"])))
        record = records[self.flight()]
        if self.flight().endswith("777") and record["revision"] == 1:
            record["revision"] += 1  # Someone else got in first.
        if correction["supersedes"] != record["revision"]:
            return self.reply(409, {})

        record.update(revision=record["revision"] + 1, times=correction["times"])
        self.reply(201, {"revision": record["revision"]})

    def flight(self):
        return self.path.removeprefix(f"/movements/days/{DATE}/flights/").split("/")[0]

    def reply(self, status, value):
        body = json.dumps(value).encode()
        self.send_response(status)
        self.send_header("Content-Length", str(len(body)))
        self.end_headers()
        self.wfile.write(body)

    def log_message(self, *_):
        pass


server = http.server.ThreadingHTTPServer(("127.0.0.1", int(os.environ["PORT"])), Servers)
threading.Thread(target=server.serve_forever, daemon=True).start()
url = f"http://127.0.0.1:{server.server_port}"


def run_program(*options, exit_code):
    run = subprocess.run(
        [os.environ["PROGRAM"], DATE, "--requests", "10000", *options],
        env={**os.environ, "FEED_URL": f"{url}/feed", "MOVEMENTS_URL": f"{url}/movements"},
        capture_output=True,
        text=True,
        timeout=300,
    )
    assert (run.returncode, run.stderr) == (exit_code, ""), (run.returncode, run.stderr)
    return run.stdout.splitlines()


def expect_totals(totals, exit_code=1):
    lines = run_program(exit_code=exit_code)
    assert len(lines) == 1 + FLIGHT_COUNT + 1
    assert lines[-1] == totals, lines[-1]


expect_totals("5000 flights: 4900 merged (4900 corrected, 0 unchanged), 100 conflicting")
for flight, record in records.items():
    times = {event: (report["kind"], report["time"]) for event, report in record["times"].items()}
    assert times == expected_times[flight], (flight, times, expected_times[flight])

expect_totals("5000 flights: 4900 merged (0 corrected, 4900 unchanged), 100 conflicting")

# RG0 has a conflict, and now gets as many messages as all the other flights have.
distinct = {(m["event"], m["kind"], m["issued"]) for m in feed if m["flight"] == "RG0"}
estimate = {"flight": "RG0", "event": "landed", "kind": "estimate", "time": timestamp(600)}
revisions = [{**estimate, "issued": timestamp(-100 - number)} for number in range(len(feed))]
feed += revisions
assert len(run_program("--show", "RG0", exit_code=0)) == len(distinct) + len(revisions)

lines = run_program("--settle", "RG0", "--off-block", "23:58-1", "--why", "tower log", exit_code=0)
assert lines[1].split()[:2] == ["RG0", "*23:58-1"] and len(lines) == 3, lines
ruling = records["RG0"]["times"]["off_block"]
assert (ruling["time"], ruling["ruling"]) == (timestamp(-2), "tower log"), ruling
expect_totals("5000 flights: 4901 merged (0 corrected, 4901 unchanged), 99 conflicting")

# That ruling can't be withdrawn until the feed has mended the conflict.
withdraw = ["--withdraw", "RG0", "--event", "off-block"]
lines = run_program(*withdraw, exit_code=1)
assert lines[1].endswith("CONFLICT: airborne is before off-block"), lines
assert records["RG0"]["times"]["off_block"] == ruling

mended = {"kind": "actual", "time": timestamp(-1), "issued": timestamp(3000)}
feed.append({"flight": "RG0", "event": "off_block", **mended})
lines = run_program(*withdraw, exit_code=0)
assert lines[1].split()[:2] == ["RG0", "23:59-1"] and len(lines) == 3, lines
assert records["RG0"]["times"]["off_block"] == mended, records["RG0"]
feed.pop()  # The conflict is back, and no ruling settles it.

is_down = True
expect_totals("5000 flights: 0 merged (0 corrected, 0 unchanged), 100 conflicting, 4900 failed", 3)
