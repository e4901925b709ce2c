#!/usr/bin/env python3
"""Runs a real job against a gateway on the loopback address, and kills the program partway."""
import json
import os
import re
import subprocess
import threading
from contextlib import suppress
from datetime import datetime, timezone
from http.server import BaseHTTPRequestHandler, ThreadingHTTPServer
from urllib.parse import parse_qs, urlsplit

inbox = []
lock = threading.Lock()
has_tipped = threading.Event()


class Gateway(BaseHTTPRequestHandler):
    """Every crew answers DONE as soon as it gets an order."""

    def do_GET(self):
        last_id = int(parse_qs(urlsplit(self.path).query)["lastReceivedId"][0])
        with lock:
            self.answer({"Messages": inbox[last_id:]})

    def do_POST(self):
        form = parse_qs(self.rfile.read(int(self.headers["content-length"])).decode())
        phone, text = form["to"][0], form["message"][0]
        if done := re.search(r"Reply (DONE \d+)", text):
            now = datetime.now(timezone.utc).isoformat(timespec="milliseconds")
            with lock:
                inbox.append({"id": len(inbox) + 1, "from": phone, "text": done[1], "date": now})
        if " tip on " in text:
            has_tipped.set()
        self.answer({"Recipients": [{"statusCode": 101, "status": "Success"}]})

    def answer(self, data):
        body = json.dumps({"SMSMessageData": data}).encode()
        self.send_response(200 if self.headers["apikey"] == "placeholder" else 401)
        self.send_header("content-length", str(len(body)))
        with suppress(ConnectionError):  # The program may just have been killed.
            self.end_headers()
            self.wfile.write(body)

    def log_message(self, *_):
        pass


machines = {"G1": "grader", "T1": "tipper", "T2": "tipper", "W1": "bowser", "R1": "roller"}
road = {
    "name": "Test road",
    "supervisor": "+254700",
    "stretches": [{"from_km": 0, "to_km": 0.5, "loads": 3}],
    "junctions": [{"name": "Town", "km": 0}],
    "pits": [{"name": "Pit", "km": 0, "loads": 9}],
    "water_points": [{"name": "Dam", "km": 0}],
    "crews": [
        {"name": name, "machine": machine, "phone": f"+25471{i}", "km": 0}
        for i, (name, machine) in enumerate(machines.items())
    ],
    # The road is wherever it's now between 08:00 and 09:00.
    "hours": {"utc_offset": (8 - datetime.now(timezone.utc).hour + 12) % 24 - 12},
}
with open("road.json", "w") as file:
    json.dump(road, file)

server = ThreadingHTTPServer(("127.0.0.1", int(os.environ["PORT"])), Gateway)
threading.Thread(target=server.serve_forever, daemon=True).start()
os.environ.update(
    SMS_URL=f"http://127.0.0.1:{server.server_port}",
    SMS_USERNAME="roads",
    SMS_SHORT_CODE="20880",
    SMS_API_KEY="placeholder",
)
command = [os.environ["PROGRAM"], "run", "road.json", "job", "--poll", "1s"]

first = subprocess.Popen(command)
try:
    assert has_tipped.wait(30)
finally:
    first.kill()
    first.wait()

second = subprocess.run(command, stdout=subprocess.PIPE, text=True, timeout=50, check=True)
assert second.stdout == (
    "Test road: 1 of 1 stretch finished\n"
    "  S1 (km 0-0.5), 3 loads\n"
    "3 loads drawn: 3 spread, 0 stockpiled, 0 unaccounted for\n"
    "  Pit: 3 of 9 loads\n"
    "Nothing needs attention.\n"
), second.stdout
