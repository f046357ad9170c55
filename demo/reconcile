#!/usr/bin/env python3
# Runs tmp/main against small stand-ins for the two servers, which stop when it does. They have two
# flights on 2025-03-01, and keep the records in tmp/demo-records.json. Run it from the top folder.
import http.server
import json
import os
import pathlib
import subprocess
import sys
import threading

DATE = "2025-03-01"
PROGRAM = pathlib.Path("tmp/main")
SAVED_RECORDS = pathlib.Path("tmp/demo-records.json")

FIELDS = ["flight", "event", "kind", "time", "reference", "issued"]
MESSAGES = [
    # RG1 crosses midnight, and one of its estimates comes after the actual.
    ("RG1", "off_block", "actual", "2341", "2025-03-01T23:30:00Z", "2025-03-01T23:42:00Z"),
    ("RG1", "airborne", "actual", "0002", "2025-03-01T23:30:00Z", "2025-03-02T00:03:00Z"),
    ("RG1", "airborne", "estimate", "2355", "2025-03-01T23:30:00Z", "2025-03-01T23:00:00Z"),
    ("RG1", "landed", "estimate", "0055", "2025-03-01T23:30:00Z", "2025-03-02T00:03:00Z"),
    # RG2 left its stand at 10:05, but someone typed 1050.
    ("RG2", "off_block", "estimate", "1000", "2025-03-01T10:00:00Z", "2025-03-01T09:00:00Z"),
    ("RG2", "off_block", "actual", "1050", "2025-03-01T10:00:00Z", "2025-03-01T10:06:00Z"),
    ("RG2", "airborne", "actual", "1015", "2025-03-01T10:00:00Z", "2025-03-01T10:16:00Z"),
    ("RG2", "landed", "actual", "1215", "2025-03-01T10:00:00Z", "2025-03-01T12:16:00Z"),
]

if not PROGRAM.exists():
    sys.exit("There's no tmp/main. Go to the top of the project, and run `stet build`.")

if SAVED_RECORDS.exists():
    records = json.loads(SAVED_RECORDS.read_text())
else:
    records = {flight: {"revision": 1, "times": {}} for flight in ["RG1", "RG2"]}


class Servers(http.server.BaseHTTPRequestHandler):
    def do_GET(self):
        if self.path == f"/days/{DATE}/messages":
            self.reply(200, {"messages": [dict(zip(FIELDS, message)) for message in MESSAGES]})
        elif self.flight() in records:
            self.reply(200, records[self.flight()])
        else:
            self.reply(404, {})

    def do_POST(self):
        correction = json.loads(self.rfile.read(int(self.headers["Content-Length"])))
        record = records[self.flight()]
        if correction["supersedes"] != record["revision"]:
            return self.reply(409, {})

        record.update(revision=record["revision"] + 1, times=correction["times"])
        SAVED_RECORDS.write_text(json.dumps(records, indent=2))
        self.reply(201, {"revision": record["revision"]})

    def flight(self):
        return self.path.removeprefix(f"/days/{DATE}/flights/").split("/")[0]

    def reply(self, status, value):
        body = json.dumps(value).encode()
        self.send_response(status)
        self.send_header("Content-Length", str(len(body)))
        self.send_header("Connection", "close")
        self.end_headers()
        self.wfile.write(body)

    def log_message(self, *_):
        pass


server = http.server.HTTPServer(("127.0.0.1", 0), Servers)
threading.Thread(target=server.serve_forever, daemon=True).start()
url = f"http://127.0.0.1:{server.server_port}"
settings = {**os.environ, "FEED_URL": url, "MOVEMENTS_URL": url}
sys.exit(subprocess.run([PROGRAM, *sys.argv[1:]], env=settings).returncode)
