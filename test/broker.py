"""What the scripts in this folder share: starting the built server, and talking to it.

This file has no #! line, so `stet test --scripts` doesn't run it.
"""
import contextlib
import datetime
import os
import socket
import struct
import subprocess

PORT = int(os.environ["PORT"])
STAFF_TOKEN = "0123456789abcdef0123456789abcdef"
TODAY = datetime.date.today()
DEADLINE = TODAY + datetime.timedelta(days=90)
EXTENDED = DEADLINE + datetime.timedelta(days=30)


@contextlib.contextmanager
def running(data="data", memory=None):
    """Yields the server's process once it's listening. It's killed at the end, as if by a crash."""
    env = {**os.environ, "STAFF_TOKENS": f"office:{STAFF_TOKEN}", "DATA": data}
    if memory:
        env["STET_MEMORY"] = memory

    command = [os.environ["PROGRAM"], "--listen", f"127.0.0.1:{PORT}"]
    server = subprocess.Popen(command, env=env, stdout=subprocess.PIPE)
    try:
        assert server.stdout.readline().startswith(b"listening on")
        yield server
    finally:
        server.kill()
        server.wait()


def encode(lines):
    return "".join(f"{line}\n" for line in lines).encode()


class Client:
    def __init__(self, source=None):
        """Connects, from the loopback address `source` if there is one."""
        self.socket = socket.socket()
        self.socket.settimeout(120)
        if source:
            self.socket.bind((source, 0))
        self.socket.connect(("127.0.0.1", PORT))
        self.input = self.socket.makefile("rb")
        self.token = None  # `join` sets this.

    def send(self, *requests):
        self.socket.sendall(encode(requests))

    def read_line(self):
        line = self.input.readline()
        assert line.endswith(b"\n"), "the connection was closed"
        return line[:-1].decode()

    def read(self, count):
        return [self.read_line() for _ in range(count)]

    def expect(self, expected):
        """Reads exactly these bytes."""
        received = self.input.read(len(expected))
        assert len(received) == len(expected), f"cut off after {len(received)} of {len(expected)} bytes"
        assert received == expected, received[:200]

    def ask(self, *requests):
        """Sends the requests all at once, and returns a line for each."""
        self.send(*requests)
        return self.read(len(requests))

    def do(self, *requests):
        """Sends the requests all at once. Each has to get a plain OK."""
        replies = self.ask(*requests)
        assert replies == ["OK"] * len(requests), set(replies)

    def do_one_by_one(self, *requests):
        for request in requests:
            self.do(request)

    def listing(self, request):
        [reply] = self.ask(request)
        return self.read(int(reply.removeprefix("OK ")))

    def notices(self):
        """Returns all that arrives before the reply to a PING."""
        self.send("PING")
        return list(iter(self.read_line, "OK"))

    def reset(self):
        """Closes the connection with a reset, which frees its port at once."""
        self.socket.setsockopt(socket.SOL_SOCKET, socket.SO_LINGER, struct.pack("ii", 1, 0))
        self.input.close()
        self.socket.close()


def sign_in_staff(*requests):
    """Returns a new staff connection. Any requests are sent along with the token."""
    client = Client()
    client.do(f"STAFF {STAFF_TOKEN}", *requests)
    return client


def join(*requests):
    """Returns a new researcher's connection. Any requests are sent along with the JOIN."""
    client = Client()
    joined, *replies = client.ask("JOIN", *requests)
    assert joined.startswith("OK ") and replies == ["OK"] * len(requests), (joined, replies)
    client.token = joined.removeprefix("OK ")
    return client
