#!/usr/bin/env python3
"""Checks that the built program, $PROGRAM, only gives a notice or a password to a relay over TLS."""
import base64
import os
import shutil
import socketserver
import ssl
import subprocess
import sys
import tempfile
import threading

WARNINGS = """user,address,fallback,message_id,sent_at,deadline
ann,ann@example.edu,ann@home.test,w1@example.edu,2021-01-04T09:00:00Z,2021-01-11T09:00:00Z
"""


class Relay(socketserver.BaseRequestHandler):
    """Accepts anything, with or without TLS, and records each command and whether it was private."""

    def handle(self):
        connection, is_private = self.request, False
        lines = connection.makefile("rb")
        connection.sendall(b"220 ready\r\n")
        while (line := lines.readline().strip().decode()) not in ("", "QUIT"):
            self.server.commands.append((is_private, line))
            if line.startswith("EHLO"):
                offer = b"250-STARTTLS\r\n" if self.server.tls and not is_private else b""
                connection.sendall(b"250-relay\r\n" + offer + b"250 AUTH PLAIN\r\n")
            elif line == "STARTTLS":
                connection.sendall(b"220 go on\r\n")
                try:
                    connection = self.server.tls.wrap_socket(connection, server_side=True)
                except OSError:
                    return
                lines, is_private = connection.makefile("rb"), True
            elif line == "DATA":
                connection.sendall(b"354 go on\r\n")
                while lines.readline() not in (b"", b".\r\n"):
                    pass
                connection.sendall(b"250 ok\r\n")
            else:
                connection.sendall(b"235 ok\r\n" if line.startswith("AUTH") else b"250 ok\r\n")


def make_certificate(name):
    subprocess.run(
        ["openssl", "req", "-x509", "-newkey", "rsa:2048", "-nodes", "-days", "1",
         "-subj", f"/CN={name}", "-addext", "subjectAltName=IP:127.0.0.1",
         "-addext", "basicConstraints=critical,CA:FALSE",
         "-keyout", f"{name}.key", "-out", f"{name}.pem"],
        check=True, capture_output=True)
    context = ssl.SSLContext(ssl.PROTOCOL_TLS_SERVER)
    context.load_cert_chain(f"{name}.pem", f"{name}.key")
    return context


def run(tls):
    """Returns the exit code, and the commands that the relay got in private, after the greeting."""
    with socketserver.TCPServer(("127.0.0.1", 0), Relay) as server:
        server.tls, server.commands = tls, []
        threading.Thread(target=server.serve_forever, daemon=True).start()
        result = subprocess.run(
            [os.environ["PROGRAM"], "mbox", "warnings.csv", "--from", "a@b.test",
             "--state", tempfile.mkdtemp(dir=".")],
            env={**os.environ, "SMTP": f"127.0.0.1:{server.server_address[1]}",
                 "SMTP_LOGIN": "storage:secret@127.0.0.1",
                 "SSL_CERT_FILE": os.path.abspath("trusted.pem")},
            capture_output=True, text=True, timeout=60)
        server.shutdown()
    assert server.commands, f"the relay was never called: {result.stdout}{result.stderr}"
    assert "secret" not in result.stdout + result.stderr
    commands = [(is_private, line) for is_private, line in server.commands
                if not line.startswith(("EHLO", "STARTTLS"))]
    assert all(is_private for is_private, _ in commands), commands
    return result.returncode, [line for _, line in commands]


if not shutil.which("openssl"):
    with open(os.environ["SKIP_FILE"], "w") as reason:
        reason.write("there's no openssl to make a certificate")
    sys.exit(0)

with open("warnings.csv", "w") as warnings, open("mbox", "w"):
    warnings.write(WARNINGS)

login = base64.b64encode(b"\0storage\0secret").decode()
accepted = run(make_certificate("trusted"))
assert accepted == (
    0, [f"AUTH PLAIN {login}", "MAIL FROM:<a@b.test>", "RCPT TO:<ann@home.test>", "DATA"]), accepted
assert run(make_certificate("stranger")) == (1, []), "an unknown certificate was trusted"
assert run(None) == (1, []), "a relay with no TLS was used"
