#!/usr/bin/env python3
"""Takes every place on a built server with little memory. It has to serve all whom it lets in."""
import datetime

from broker import DEADLINE, Client, encode, join, running, sign_in_staff

# There are as many of each as the limits allow, with the longest names that fit.
CALLS = [f"call{i:04}".ljust(40, "x") for i in range(2000)]
FLAGS = [f"flag{i}".ljust(40, "x") for i in range(64)]
LISTS = [f"list{i}".ljust(40, "x") for i in range(64)]
NUMBERS = [f"number{i}".ljust(40, "x") for i in range(1000 - 128)]
CHOICES = ["no"] + [f"choice{i}".ljust(24, "x") for i in range(299)]
TOPICS = [f"t{i:06}" for i in range(1000)]

LONGEST_FACT = f"choice:{','.join(CHOICES)} {'?' * 500}"
FACTS = {
    **dict.fromkeys(FLAGS, "flag Well?"),
    **dict.fromkeys(LISTS, LONGEST_FACT),
    **dict.fromkeys(NUMBERS, "number How many?"),
}


def take_every_place(token):
    clients = []
    while (replies := (client := Client()).ask(f"LOGIN {token}")) == ["OK"]:
        clients.append(client)
    assert replies == ["BYE full"], replies
    assert len(clients) >= 40, len(clients)
    return clients


def publish(office, call, facts):
    office.do(f"PUBLISH {call} {DEADLINE} all Call | {' or '.join(f'{fact} = no' for fact in facts)}")


def offers(calls, facts):
    return encode(
        line
        for call in calls
        for line in [f"UNCERTAIN {call} {DEADLINE} {len(facts)} Call"]
        + [f"ASK {call} {fact} {FACTS[fact]}" for fact in facts]
    )


def join_with_largest_profile():
    """Returns its token."""
    researcher = join()
    breaks = ",".join(f"{year}-01-01..{year}-06-30" for year in range(1920, 2020))
    researcher.do_one_by_one(f"SET breaks {breaks}", f"INTERESTS {','.join(TOPICS)}")
    researcher.do_one_by_one(*(f"SET {fact} 1" for fact in NUMBERS))
    return researcher.token


def expect_in_turn(clients, text):
    """While one reads, the server is held up partway through sending to the rest."""
    piece = 500_000
    for start in range(0, len(text), piece):
        for client in clients:
            client.expect(text[start : start + piece])


def check_feeds(office):
    """Every question is open on every call, and calls arrive both together and one by one."""
    office.do_one_by_one(*(f"TOPIC {topic}" for topic in TOPICS))
    office.do_one_by_one(*(f"DEFINE {name} {fact}" for name, fact in FACTS.items()))
    subscribers = take_every_place(join_with_largest_profile())

    longest, early, late = CALLS[:20], CALLS[20:-20], CALLS[-20:]
    for call in early:
        publish(office, call, FLAGS)
    for subscriber in subscribers:
        subscriber.do("SUBSCRIBE")
    expect_in_turn(subscribers, offers(early, FLAGS))

    for call in late:
        publish(office, call, FLAGS)
        expect_in_turn(subscribers, offers([call], FLAGS))

    for call in longest:
        publish(office, call, FLAGS[:1] + LISTS[1:])
    expect_in_turn(subscribers, offers(longest, FLAGS[:1] + LISTS[1:]))

    # A feed is at its largest as it begins to judge every call for a new profile.
    subscribers[0].do(f"SET {FLAGS[0]} yes")
    expect_in_turn(subscribers, offers(longest, LISTS[1:]) + offers(early + late, FLAGS[1:]))


def check_lists(office):
    """Asks for every kind of list, with as many long lines as it can have."""
    topics = [f"topic{i:03}".ljust(40, "x") for i in range(1000)]
    facts = [f"list{i:03} {LONGEST_FACT}" for i in range(1000)]
    calls = [f"{call} {DEADLINE} {','.join(topics[:180])} {'T' * 500}" for call in CALLS]
    answers = [f"SET list{i:03} {CHOICES[-1]}" for i in range(1000)]
    office.do_one_by_one(*(f"TOPIC {topic}" for topic in topics))
    office.do_one_by_one(*(f"DEFINE {fact}" for fact in facts))
    office.do_one_by_one(*(f"PUBLISH {call} | anyone" for call in calls))

    owner = join()
    owner.do_one_by_one(*answers)
    researchers = take_every_place(owner.token)
    for request, rows in [
        ("TOPICS", topics),
        ("CALLS", calls),
        ("FACTS", facts),
        ("PROFILE", ["INTERESTS all"] + answers),
        (f"SHOW {CALLS[0]}", [f"{calls[0]} | anyone"]),
    ]:
        for researcher in researchers:
            researcher.send(request)
        expect_in_turn(researchers, encode([f"OK {len(rows)}"] + rows))


def check_full_store(office):
    """When there's no memory for another call, staff can still extend and withdraw those that they have."""
    choices = [f"c{i}" for i in range(300)]
    office.do_one_by_one(*(f"DEFINE list{i} choice:{','.join(choices)} Which?" for i in range(1000)))
    conditions = " or ".join(f"list{i} in ({','.join(choices[::2])})" for i in range(11))
    for count, call in enumerate(CALLS):
        [reply] = office.ask(f"PUBLISH {call} {DEADLINE} all Call | {conditions}")
        if reply != "OK":
            break

    assert count > 0 and reply.startswith("ERR later"), (count, reply)
    office.do_one_by_one(*(f"EXTEND {call} {DEADLINE + datetime.timedelta(days=1)}" for call in CALLS[:count]))
    office.do_one_by_one(*(f"WITHDRAW {call}" for call in CALLS[:count]))


def run(check, memory="128M"):
    with running(data=check.__name__, memory=memory):
        check(sign_in_staff())


run(check_lists)
run(check_feeds)
run(check_full_store, memory="64M")
