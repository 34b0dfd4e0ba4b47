#!/usr/bin/env python3
"""Gives 3,000 people 40 records each on the built server, and times the calls that deal with them.

It takes a few minutes, so the gate leaves it out. After `stet build`, run it in an empty folder:

    PORT=8123 URL=http://127.0.0.1:8123 PROGRAM=PROJECT/tmp/main python3 PROJECT/slow/many_records.py
"""
import sys
from concurrent.futures import ThreadPoolExecutor
from pathlib import Path

sys.dont_write_bytecode = True
sys.path.append(str(Path(__file__).parent.parent / "test"))
import large_company as company
from large_company import call, timed

PEOPLE, RECORDS = 3000, 40


def mark_read(browser):
    version = call("reading/mine", browser)["ready"]
    call("reading/mark_read", browser, seen=version["stamp"], shown=version["version_key"])


def check():
    locations, contracts = company.add_company()
    for number in range(company.TOPICS):
        company.add_topic(f"Topic {number}", locations)
    news = call("topics/add", title="News")
    call("passages/add", topic_id=news, content={"conditions": {}, "text": "Edition 1"})
    company.publish()
    company.invite_employees(PEOPLE, locations, contracts)
    company.accept_invitations(PEOPLE)
    with ThreadPoolExecutor(8) as pool:
        browsers = list(pool.map(company.sign_in_and_acknowledge, range(PEOPLE)))
        for edition in range(2, RECORDS + 1):
            company.reword(news, 0, f"Edition {edition}")
            call("publishing/publish", seen=call("publishing/review")["draft_revision"], note="")
            list(pool.map(mark_read, browsers))
    company.wait_for_mail(PEOPLE * (RECORDS - 1))

    employees = [it for it in timed("people/list") if not it["is_me"]]
    assert all(it["standing"] == {"unread": 0} and it["acknowledged_on"] for it in employees)
    person = employees[-1]["id"]
    records = timed("records/list", person_id=person)["records"]
    assert [it["edition"] for it in records] == list(range(RECORDS, 0, -1))
    assert timed("records/one", person_id=person, number=7)["sections"][-1]["text"] == "Edition 7"

    # A topic that has gone is the slowest kind of change to work out, and mails everyone.
    company.delete_topic(news)
    company.publish()
    assert sum(it["standing"] == {"unread": 1} for it in timed("people/list")) == PEOPLE
    assert timed("reminders/count") == PEOPLE
    timed("reminders/send", seen=PEOPLE)
    company.wait_for_mail(PEOPLE * (RECORDS + 1))

    topic = call("topics/draft")["topics"][0]
    for place in range(len(topic["passages"])):
        company.reword(topic["id"], place, "Put right.")
    company.publish_just(topic["id"])
    company.wait_for_mail(PEOPLE * (RECORDS + 2))


company.run_on_server(check)
