#!/usr/bin/env python3
"""Joins the built server from several loopback addresses, until it reaches both limits."""
from broker import Client, running

JOINS_PER_ADDRESS = 10_000
MAX_PROFILES = 200_000
BATCH = 200  # Joins that arrive together share one write to the disk.


def send(address, requests):
    client = Client(source=f"127.0.1.{address}")
    client.send(*requests)
    return client


def read_and_close(client, count):
    replies = client.read(count)
    client.reset()
    return replies


def ask(address, *requests):
    return read_and_close(send(address, requests), len(requests))


def use_up_joins(address):
    """Returns the new tokens."""
    replies = []
    for _ in range(JOINS_PER_ADDRESS // BATCH):
        for client in [send(address, ["JOIN"]) for _ in range(BATCH)]:
            replies += read_and_close(client, 1)

    refusals = {reply for reply in replies if not reply.startswith("OK ")}
    assert not refusals, refusals
    assert ask(address, "JOIN", "PROFILE") == [
        "ERR later too many have joined from this address",
        "ERR denied only a researcher may do that",
    ]
    return [reply.removeprefix("OK ") for reply in replies]


with running():
    addresses = range(1, MAX_PROFILES // JOINS_PER_ADDRESS + 1)
    tokens = [token for address in addresses for token in use_up_joins(address)]
    assert len(set(tokens)) == MAX_PROFILES

    newcomer = addresses.stop
    full = f"ERR full there are already {MAX_PROFILES} researchers"
    assert ask(newcomer, "JOIN", "PROFILE") == [full, "ERR denied only a researcher may do that"]

    # Neither limit shuts out those who have joined, and one who leaves makes room for one more.
    assert ask(1, f"LOGIN {tokens[0]}", "SET breaks none", "LEAVE") == ["OK"] * 3
    assert ask(newcomer, "JOIN")[0].startswith("OK ")

# The limit on profiles still holds after a crash.
with running():
    assert ask(newcomer, "JOIN") == [full]
    assert ask(newcomer, f"LOGIN {tokens[-1]}") == ["OK"]
