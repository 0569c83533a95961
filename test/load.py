#!/usr/bin/env python3
"""Runs the built server on real sockets, at the sizes that its limits allow."""
import os
import signal
import time

from broker import DEADLINE, EXTENDED, TODAY, Client, join, running, sign_in_staff

MAX_OPEN_CALLS = 2000
SUBSCRIBERS = int(os.environ.get("SUBSCRIBERS", 200))
HARD_CALLS = int(os.environ.get("HARD_CALLS", 100))
CHOICES = [f"choice-{i}".ljust(24, "x") for i in range(300)]
BREAKS = ",".join(f"{year}-01-01..{year + 1}-06-30" for year in range(1920, 2020))

# Each is inside the last, with a larger share, and every other one has no kind.
NESTED_BREAKS = ",".join(f"{1820 + i}-01-01..{2020 - i}-06-30{':parental' * (1 - i % 2)}:{i + 1}%" for i in range(100))


def report(what, since):
    print(f"{what}: {time.monotonic() - since:.2f} s", flush=True)


def fill_vocabulary(office):
    office.do(*(f"TOPIC topic{i}" for i in range(1000)))
    office.do("DEFINE doctorate date When?", *(f"DEFINE flag{i} flag Well?" for i in range(54)))
    office.do(*(f"DEFINE event{i} event When?" for i in range(10)))
    for i in range(1000 - 65):
        office.do(f"DEFINE list{i} choice:{','.join(CHOICES)} {'?' * 500}")

    refusals = office.ask("TOPIC extra", "DEFINE extra flag Well?")
    assert all(reply.startswith("ERR full") for reply in refusals), refusals
    assert len(office.listing("TOPICS")) == len(office.listing("FACTS")) == 1000


def check_hardest_calls(office, what, tests, questions, answers=(), rule=""):
    """Each has 64 tests and 1,024 cases, from ten that are repeated, and hardly any case settles it."""
    repeated = " or ".join(f"({test} and flag{10 + i}) or (not {test} and flag{20 + i})" for i, test in enumerate(tests))
    others = " or ".join(f"flag{30 + i}" for i in range(24))
    office.do(*(f"PUBLISH hard{i} {DEADLINE} all Hard | {others} or {repeated}{rule}" for i in range(HARD_CALLS)))

    researcher = join()
    began = time.monotonic()
    researcher.do(*answers, "SUBSCRIBE")
    office.do("PING")
    report(f"a PING beside the hardest calls on {what}", began)
    assert len(researcher.notices()) == HARD_CALLS * (1 + questions)
    report(f"{HARD_CALLS} of the hardest calls on {what}", began)
    assert len(researcher.listing("DEDUCTED hard0")) == sum("less breaks" in test for test in tests)

    began = time.monotonic()
    office.do(f"EXTEND hard0 {EXTENDED}")
    report(f"extending one of the hardest calls on {what}", began)
    assert researcher.read(1 + questions)[0] == f"UNCERTAIN hard0 {EXTENDED} {questions} Hard"
    researcher.do("LEAVE")
    office.do(*(f"WITHDRAW hard{i}" for i in range(HARD_CALLS)))


def check_hardest_links(office):
    times = [f"years since event{i} less breaks >= {50 - 4 * i}" for i in range(10)]
    dates = [f"SET event{i} {1900 + 10 * i}-01-01" for i in range(10)]
    check_hardest_calls(office, "times that share breaks", times, 45, dates)

    pairs = times[:5] + [f"event{i} < 1800-01-01" for i in range(5)]
    check_hardest_calls(office, "times and their dates", pairs, 49, [f"SET breaks {BREAKS}"])

    rule = "; deduct parental pro rata up to 50000 days"
    check_hardest_calls(office, "times with missing kinds", pairs, 50, [f"SET breaks {NESTED_BREAKS}"], rule)


def check_largest_profile():
    researcher = join()
    researcher.do(f"SET breaks {BREAKS}", f"INTERESTS {','.join(f'topic{i}' for i in range(900))}")
    researcher.do(*(f"SET list{i} {CHOICES[-1]}" for i in range(935)))
    assert len(researcher.listing("PROFILE")) == 937
    return researcher


def check_fan_out(office):
    conditions = "(flag0 or flag1) and years since doctorate less breaks <= 7"
    office.do(*(f"PUBLISH c{i} {DEADLINE} all Call | {conditions}" for i in range(MAX_OPEN_CALLS - 1)))

    began = time.monotonic()
    subscribers = [join() for _ in range(SUBSCRIBERS)]
    for subscriber in subscribers:
        subscriber.send("SET flag0 yes", f"SET doctorate {TODAY}", "SUBSCRIBE")
    for subscriber in subscribers:
        assert subscriber.read(3) == ["OK"] * 3
        assert len(subscriber.notices()) == MAX_OPEN_CALLS - 1
    report(f"{SUBSCRIBERS} subscribers catching up", began)

    began = time.monotonic()
    office.do(f"PUBLISH last {DEADLINE} all Last | {conditions}")
    for subscriber in subscribers:
        assert subscriber.read_line() == f"ELIGIBLE last {DEADLINE} Last"
    report("one more call reaching them all", began)

    began = time.monotonic()
    office.do(f"EXTEND c0 {EXTENDED}")
    for subscriber in subscribers:
        assert subscriber.read_line() == f"ELIGIBLE c0 {EXTENDED} Call"
    report("an extension reaching them all", began)
    assert not any(subscriber.notices() for subscriber in subscribers)

    assert office.ask(f"PUBLISH extra {DEADLINE} all Extra | anyone")[0].startswith("ERR full")
    assert len(office.listing("CALLS")) == MAX_OPEN_CALLS
    return subscribers


with running():
    office = sign_in_staff()
    fill_vocabulary(office)
    check_hardest_calls(office, "flags", [f"flag{i}" for i in range(10)], 54)
    check_hardest_calls(office, "scattered choices", [f"list{i} in ({','.join(CHOICES[::25])})" for i in range(10)], 54)
    check_hardest_links(office)
    largest = check_largest_profile()
    subscribers = check_fan_out(office)

# It's all still there after a crash.
with running() as server:
    researcher = Client()
    researcher.do_one_by_one(f"LOGIN {largest.token}", "SUBSCRIBE")
    assert len(researcher.notices()) == MAX_OPEN_CALLS * (1 + 3)

    server.send_signal(signal.SIGTERM)
    assert researcher.read_line() == "BYE shutdown"
    assert server.wait(30) == 0
