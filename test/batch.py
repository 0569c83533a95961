#!/usr/bin/env python3
"""Times batches of changes on the built server. The calls that are already open mustn't slow them."""
import datetime
import random
import resource
import time

from broker import DEADLINE, EXTENDED, TODAY, join, running, sign_in_staff

SUBSCRIBERS = 2000
BATCH = [f"new-{i:03}" for i in range(200)]


def publish(call):
    return f"PUBLISH {call} {DEADLINE} a Title | years since doctorate less breaks <= 7"


# Each request, with the notice that it causes.
CHANGES = {
    "publishing": {publish(call): f"ELIGIBLE {call} {DEADLINE} Title" for call in BATCH},
    "extending": {f"EXTEND {call} {EXTENDED}": f"ELIGIBLE {call} {EXTENDED} Title" for call in BATCH[:20]},
    "withdrawing": {f"WITHDRAW {call}": f"DROP {call} withdrawn" for call in BATCH[20:40]},
}


def draw_mix(count):
    """Returns a valid run of every kind of write that staff can make, in any order."""
    rng, names, requests = random.Random(0), set(), []
    for step in range(count):
        call = f"mixed-{rng.randrange(5)}"
        changes = [f"EXTEND {call} {EXTENDED + datetime.timedelta(days=step)}", f"WITHDRAW {call}"]
        request = rng.choice([f"TOPIC t{step}", f"DEFINE f{step} flag Well?", *(changes if call in names else [publish(call)])])
        if request.startswith(("PUBLISH", "WITHDRAW")):
            names ^= {call}
        requests.append(request)
    return requests


def time_changes(open_calls):
    office = sign_in_staff("TOPIC a", "TOPIC b", "DEFINE doctorate event When?")
    office.do(*(publish(f"call-{i}") for i in range(open_calls)))
    others = [join("INTERESTS b", "SUBSCRIBE", "PING") for _ in range(SUBSCRIBERS)]
    researcher = join("INTERESTS a", f"SET doctorate {TODAY}", "SUBSCRIBE")
    assert len(researcher.notices()) == open_calls

    seconds = {}
    for what, changes in CHANGES.items():
        began = time.monotonic()
        office.do(*changes)
        assert researcher.read(len(changes)) == list(changes.values())
        seconds[what] = time.monotonic() - began

    assert not any(subscriber.notices() for subscriber in [researcher, *others])

    began = time.monotonic()
    office.do(*draw_mix(50))
    seconds["a mix"] = time.monotonic() - began
    return seconds


def run(open_calls):
    # The memory limit makes room for the connections, which use far less.
    with running(data=f"data{open_calls}", memory="8G"):
        return time_changes(open_calls)


_, max_files = resource.getrlimit(resource.RLIMIT_NOFILE)
resource.setrlimit(resource.RLIMIT_NOFILE, (2 * SUBSCRIBERS, max_files))

empty, full = run(0), run(1800)
for what in full:
    print(f"{what}: {empty[what]:.2f} s with no calls open, and {full[what]:.2f} s with 1,800")

    # The margin is for a busy machine. Looking at every open call takes over ten times as long.
    assert full[what] < 3 * empty[what] + 2, what
