#!/usr/bin/env python3
"""Gives 3,000 people 40 records each on the built server, and times the calls that deal with them.

It takes a few minutes, so the gate leaves it out. After `stet build`, run it in an empty folder:

    PORT=8123 URL=http://127.0.0.1:8123 PROGRAM=PROJECT/tmp/main python3 PROJECT/slow/many_records.py
"""
import sys
from concurrent.futures import ThreadPoolExecutor
from pathlib import Path

sys.dont_write_bytecode = True
sys.path.append(str(Path(__file__).parent.parent / "test"))
from helpers import (
    accept_invitations, add_company, add_topic, call, delete_topic, invite_employees, mark_read,
    publish, publish_just, regional_passages, reword, run_on_server, sign_in_and_acknowledge, timed,
    wait_for_mail,
)

PEOPLE, TOPICS, RECORDS = 3000, 40, 40


def check():
    locations, contracts = add_company()
    for number in range(TOPICS):
        add_topic(f"Topic {number}", *regional_passages(locations))
    news = add_topic("News", ({}, "Edition 1"))
    publish(timed)
    invite_employees(PEOPLE, locations, contracts)
    accept_invitations(PEOPLE)
    with ThreadPoolExecutor(8) as pool:
        browsers = list(pool.map(sign_in_and_acknowledge, range(PEOPLE)))
        for edition in range(2, RECORDS + 1):
            reword(news, 0, f"Edition {edition}")
            publish()
            list(pool.map(mark_read, browsers))
    wait_for_mail(PEOPLE * (RECORDS - 1))

    employees = [it for it in timed("people/list") if not it["is_me"]]
    assert all(it["standing"] == {"unread": 0} and it["acknowledged_on"] for it in employees)
    person = employees[-1]["id"]
    records = timed("records/list", person_id=person)["records"]
    assert [it["edition"] for it in records] == list(range(RECORDS, 0, -1))
    assert timed("records/one", person_id=person, number=7)["sections"][-1]["text"] == "Edition 7"

    # A topic that has gone is the slowest kind of change to work out, and mails everyone.
    delete_topic(news, timed)
    publish(timed)
    assert sum(it["standing"] == {"unread": 1} for it in timed("people/list")) == PEOPLE
    assert timed("reminders/count") == PEOPLE
    timed("reminders/send", seen=PEOPLE)
    wait_for_mail(PEOPLE * (RECORDS + 1))

    topic = call("topics/draft")["topics"][0]
    for place in range(len(topic["passages"])):
        reword(topic["id"], place, "Put right.")
    publish_just(topic["id"], timed)
    wait_for_mail(PEOPLE * (RECORDS + 2))


run_on_server(check)
