#!/usr/bin/env python3
"""Checks that the calls which go over everyone answer within two seconds, after many editions.

The company has 30 locations, 5 contract types and 150 topics. Signing people in takes a while, so
it has 600 here, and 3,000 in slow/many_people_and_editions.py.
"""
import random
import sys
import time
from collections import Counter
from concurrent.futures import ThreadPoolExecutor

sys.dont_write_bytecode = True
import large_company as company
from large_company import call

TOPICS = 150
slowest = Counter()


def promptly(export, browser=company.owners_browser, /, **arguments):
    start = time.monotonic()
    result = call(export, browser, **arguments)
    seconds = time.monotonic() - start
    slowest[export] = max(slowest[export], seconds)
    assert seconds < 2, f"{export} took {seconds:.1f} s"
    return result


def passage(ending):
    """Has 800 characters. Passages differ only at their ends, which is the slowest to compare."""
    return ending.rjust(800, "x")


def add_topic(title, number, locations):
    topic = call("topics/add", title=title)
    for mode in ["only", "except"]:
        content = {"conditions": {"locations": {"mode": mode, "ids": locations[:1]}}, "text": passage(f"{mode} {number}")}
        call("passages/add", topic_id=topic, content=content)
    return topic


def publish_just(topic):
    return promptly("one_topic/publish", id=topic, seen=promptly("one_topic/review", id=topic)["stamp"], note="")


def publish(changed):
    """`changed` is how many people's text the Publish screen should say that it changes."""
    revision = promptly("publishing/review")["draft_revision"]
    promptly("publishing/history")
    assert promptly("readership/impact")["changed"] == changed
    return promptly("publishing/publish", seen=revision, note="")


def unread_counts():
    return Counter(it["standing"]["unread"] for it in promptly("people/list") if not it["is_me"])


def check_deleted_topic(topics, people, editions):
    """Each edition rewords a topic for the first location, and nobody marks anything as read."""
    for edition in range(2, editions + 1):
        topic = topics[(edition - 2) % (TOPICS - 1)]
        company.reword(topic, 0, passage(f"edition {edition}"))
        assert publish_just(topic) == edition
    affected, reworded = people // company.LOCATIONS, min(editions - 1, TOPICS - 1)
    mails = affected * (editions - 1)
    company.wait_for_mail(mails)

    company.delete_topic(topics[-1])
    assert unread_counts() == {0: people - affected, reworded: affected}
    assert promptly("reminders/count") == affected
    assert publish(changed=people) == editions + 1
    company.wait_for_mail(mails + people)
    assert unread_counts() == {1: people - affected, reworded + 1: affected}
    assert promptly("reminders/count") == people
    promptly("reminders/send", seen=people)
    company.wait_for_mail(mails + 2 * people)


def edit_topic(kind, topic, name, locations):
    """`name` is a title that no topic has had."""
    if kind == "rename":
        call("topics/rename", id=topic["id"], title={"was": topic["title"], "now": name})
    elif kind == "reword":
        for place in range(2):
            company.reword(topic["id"], place, passage(f"{place} {name}"))
    else:
        call("topics/remove", id=topic["id"], seen=call("topics/one", id=topic["id"])["fingerprint"])
        if kind == "replace":
            add_topic(name, name, locations)
        else:
            again = call("topics/add", title=topic["title"])
            for it in topic["passages"]:
                call("passages/add", topic_id=again, content={"conditions": it["conditions"], "text": it["text"]})


def check_drawn_editions(locations, browsers, count):
    """Each edition does one thing to a few topics or to all. One more person reads each, so that
    what people last read is spread over as many editions as it can be."""
    draws = random.Random(1)
    for number in range(count):
        kind = draws.choice(["rename", "reword", "replace", "write again"])
        for place, topic in enumerate(draws.sample(call("topics/draft")["topics"], draws.choice([1, 1, 10, TOPICS - 1]))):
            edit_topic(kind, topic, f"Topic {number}.{place}", locations)
        publish(changed=len(browsers) if kind in ["reword", "replace"] else 0)
        unread_counts()
        promptly("reminders/count")
        version = promptly("reading/mine", browsers[number])["ready"]
        promptly("reading/mark_read", browsers[number], seen=version["stamp"], shown=version["version_key"])


def check(people, editions, drawn):
    locations, contracts = company.add_company()
    topics = [add_topic(f"Topic {number}", number, locations) for number in range(TOPICS)]
    company.publish()
    company.invite_employees(people, locations, contracts)
    company.accept_invitations(people)
    with ThreadPoolExecutor(4) as pool:
        browsers = list(pool.map(company.sign_in_and_acknowledge, range(people)))
    check_deleted_topic(topics, people, editions)
    check_drawn_editions(locations, browsers, drawn)
    for export, seconds in slowest.items():
        print(f"{export}: at most {seconds:.3f} s")


if __name__ == "__main__":
    company.run_on_server(lambda: check(people=600, editions=110, drawn=12))
