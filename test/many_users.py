#!/usr/bin/env python3
"""Runs the built program, $PROGRAM, on a large site, with a relay on a real socket."""
import os
import re
import socketserver
import subprocess
import sys
import threading
import time
from datetime import datetime

USERS = int(sys.argv[1]) if len(sys.argv) > 1 else 20_000
SENT_AT, DEADLINE = "2021-01-04T09:00:00Z", "2021-01-11T09:00:00Z"
notices = []


class Relay(socketserver.StreamRequestHandler):
    """Accepts every notice, except the one for user 1."""

    def handle(self):
        self.wfile.write(b"220 ready\r\n")
        for line in self.rfile:
            if line.startswith(b"QUIT"):
                return
            if line.startswith(b"DATA"):
                self.wfile.write(b"354 go on\r\n")
                notices.append(b"".join(iter(self.rfile.readline, b".\r\n")).decode())
            refused = line.startswith(b"RCPT TO:<u1@")
            self.wfile.write(b"550 5.1.1 no such user\r\n" if refused else b"250 ok\r\n")


def write_inputs():
    """Every odd user's warning bounces."""
    with open(os.path.join(os.path.dirname(__file__), "samples/postfix-bounce.eml")) as sample:
        bounce = sample.read()
    with open("warnings.csv", "w") as warnings, open("mbox", "w") as mailbox:
        warnings.write("user,address,fallback,message_id,sent_at,deadline,accepted\n")
        for n in range(USERS):
            warnings.write(
                f"u{n},u{n}@example.edu,u{n}@home.test,w{n}@example.edu,{SENT_AT},{DEADLINE},yes\n")
            if n % 2:
                mailbox.write("From MAILER-DAEMON Mon Jan  4 09:00:05 2021\n")
                mailbox.write(bounce.replace("ann@", f"u{n}@").replace("<w1@", f"<w{n}@") + "\n")


def run(port):
    command = [os.environ["PROGRAM"], "mbox", "warnings.csv", "--state", "state", "--from", "a@b.test"]
    environment = {**os.environ, "SMTP": f"127.0.0.1:{port}"}
    result = subprocess.run(command, env=environment, capture_output=True, text=True, timeout=300)
    assert result.returncode == 1, result.stderr
    assert result.stdout.endswith(f"1 still paused, {USERS // 2 - 1} resumed, {USERS // 2} never paused\n")
    assert "the relay didn't accept the fallback notice: 550 5.1.1 no such user" in result.stdout
    assert len(notices) == USERS // 2 - 1
    return re.findall(r"resumed after (\d+) s.*\n  deadline \S+ is now (\S+)", result.stdout)


def seconds(text):
    return int(datetime.strptime(text, "%Y-%m-%dT%H:%M:%S%z").timestamp())


write_inputs()
with socketserver.TCPServer(("127.0.0.1", 0), Relay) as server:
    threading.Thread(target=server.serve_forever, daemon=True).start()
    started = int(time.time())
    pauses = run(server.server_address[1])
    ended = time.time()
    assert run(server.server_address[1]) == pauses, "a second run moved a deadline"

assert len(pauses) == len(notices)
for (paused, deadline), notice in zip(pauses, notices):
    assert started <= seconds(SENT_AT) + int(paused) <= ended
    assert seconds(deadline) == seconds(DEADLINE) + int(paused)
    assert re.search(r"New deadline: (\S+)", notice)[1] <= deadline
