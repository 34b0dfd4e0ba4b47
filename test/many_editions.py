#!/usr/bin/env python3
"""Checks that the calls which go over everyone answer within two seconds, after many editions.

The company has 30 locations, 5 contract types and 150 topics. Signing people in takes a while, so
it has 600 here, and 3,000 in slow/many_people_and_editions.py.
"""
import random
import sys
import time
from collections import Counter
from concurrent.futures import ThreadPoolExecutor

sys.dont_write_bytecode = True
from helpers import (
    LOCATIONS, accept_invitations, add_company, add_topic, call, delete_topic, invite_employees,
    mark_read, owners_browser, publish, publish_just, reword, run_on_server, sign_in_and_acknowledge,
    wait_for_mail,
)

TOPICS = 150
slowest = Counter()


def promptly(export, browser=owners_browser, /, **arguments):
    start = time.monotonic()
    result = call(export, browser, **arguments)
    seconds = time.monotonic() - start
    slowest[export] = max(slowest[export], seconds)
    assert seconds < 2, f"{export} took {seconds:.1f} s"
    return result


def passage(ending):
    """Has 800 characters. Passages differ only at their ends, which is the slowest to compare."""
    return ending.rjust(800, "x")


def two_passages(ending, locations):
    """One for the first location, and one for everywhere else."""
    return [({"locations": {"mode": mode, "ids": locations[:1]}}, passage(f"{mode} {ending}")) for mode in ["only", "except"]]


def forecast():
    """How many people's text the Publish screen says that the draft changes."""
    promptly("publishing/history")
    return promptly("readership/impact")["changed"]


def unread_counts():
    return Counter(it["standing"]["unread"] for it in promptly("people/list") if not it["is_me"])


def check_deleted_topic(topics, people, editions):
    """Each edition rewords a topic for the first location, and nobody marks anything as read."""
    for edition in range(2, editions + 1):
        topic = topics[(edition - 2) % (TOPICS - 1)]
        reword(topic, 0, passage(f"edition {edition}"))
        assert publish_just(topic, promptly) == edition
    affected, reworded = people // LOCATIONS, min(editions - 1, TOPICS - 1)
    mails = affected * (editions - 1)
    wait_for_mail(mails)

    delete_topic(topics[-1])
    assert unread_counts() == {0: people - affected, reworded: affected}
    assert promptly("reminders/count") == affected
    assert forecast() == people
    assert publish(promptly) == editions + 1
    wait_for_mail(mails + people)
    assert unread_counts() == {1: people - affected, reworded + 1: affected}
    assert promptly("reminders/count") == people
    promptly("reminders/send", seen=people)
    wait_for_mail(mails + 2 * people)


def edit_topic(kind, topic, name, locations):
    """`name` is a title that no topic has had."""
    if kind == "rename":
        call("topics/rename", id=topic["id"], title={"was": topic["title"], "now": name})
    elif kind == "reword":
        for place in range(2):
            reword(topic["id"], place, passage(f"{place} {name}"))
    else:
        delete_topic(topic["id"])
        if kind == "replace":
            add_topic(name, *two_passages(name, locations))
        else:
            add_topic(topic["title"], *[(it["conditions"], it["text"]) for it in topic["passages"]])


def check_drawn_editions(locations, browsers, count):
    """Each edition does one thing to a few topics or to all. One more person reads each, so that
    what people last read is spread over as many editions as it can be."""
    draws = random.Random(1)
    for number in range(count):
        kind = draws.choice(["rename", "reword", "replace", "write again"])
        for place, topic in enumerate(draws.sample(call("topics/draft")["topics"], draws.choice([1, 1, 10, TOPICS - 1]))):
            edit_topic(kind, topic, f"Topic {number}.{place}", locations)
        assert forecast() == (len(browsers) if kind in ["reword", "replace"] else 0)
        publish(promptly)
        unread_counts()
        promptly("reminders/count")
        mark_read(browsers[number], promptly)


def check(people, editions, drawn):
    locations, contracts = add_company()
    topics = [add_topic(f"Topic {number}", *two_passages(number, locations)) for number in range(TOPICS)]
    publish()
    invite_employees(people, locations, contracts)
    accept_invitations(people)
    with ThreadPoolExecutor(4) as pool:
        browsers = list(pool.map(sign_in_and_acknowledge, range(people)))
    check_deleted_topic(topics, people, editions)
    check_drawn_editions(locations, browsers, drawn)
    for export, seconds in slowest.items():
        print(f"{export}: at most {seconds:.3f} s")


if __name__ == "__main__":
    run_on_server(lambda: check(people=600, editions=110, drawn=12))
