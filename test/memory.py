#!/usr/bin/env python3
"""Takes every place on a built server with little memory. It has to serve all whom it lets in."""
import datetime
import os
import socket
import subprocess

PORT = int(os.environ["PORT"])
STAFF_TOKEN = "0123456789abcdef0123456789abcdef"
DEADLINE = datetime.date.today() + datetime.timedelta(days=90)
MAX_OPEN_CALLS = 2000


class Client:
    def __init__(self, sign_in):
        self.socket = socket.create_connection(("127.0.0.1", PORT), timeout=120)
        self.input = self.socket.makefile("rb")
        self.send(sign_in)
        self.greeting = self.input.readline().decode().rstrip("\n")

    def send(self, *requests):
        self.socket.sendall("".join(f"{request}\n" for request in requests).encode())

    def expect(self, text):
        received = self.input.read(len(text))
        assert len(received) == len(text), f"cut off after {len(received)} of {len(text)} bytes"
        assert received == text, received[:200]

    def do(self, *requests):
        for request in requests:
            self.send(request)
            self.expect(b"OK\n")


def lines(texts):
    return "".join(f"{text}\n" for text in texts).encode()


def take_every_place(sign_in):
    clients = []
    while (client := Client(sign_in)).greeting.startswith("OK"):
        clients.append(client)
    assert client.greeting == "BYE full", client.greeting
    assert len(clients) >= 50, len(clients)
    return clients


def check_open_questions(office):
    flags = [f"flag{i}" for i in range(20)]
    calls = [f"call{i:04}" for i in range(MAX_OPEN_CALLS)]
    office.do(*(f"DEFINE {flag} flag Well?" for flag in flags))
    office.do(*(f"PUBLISH {call} {DEADLINE} all Call | {' or '.join(flags)}" for call in calls))
    notices = lines(
        line
        for call in calls
        for line in [f"UNCERTAIN {call} {DEADLINE} {len(flags)} Call"]
        + [f"ASK {call} {flag} flag Well?" for flag in flags]
    )

    for subscriber in take_every_place("JOIN"):
        subscriber.do("SUBSCRIBE")
        subscriber.expect(notices)


server = subprocess.Popen(
    [os.environ["PROGRAM"], "--listen", f"127.0.0.1:{PORT}"],
    env={**os.environ, "STAFF_TOKENS": f"office:{STAFF_TOKEN}", "DATA": "data", "STET_MEMORY": "128M"},
    stdout=subprocess.PIPE,
)
try:
    assert server.stdout.readline().startswith(b"listening on")
    check_open_questions(Client(f"STAFF {STAFF_TOKEN}"))
finally:
    server.kill()
