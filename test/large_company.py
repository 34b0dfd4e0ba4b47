#!/usr/bin/env python3
"""Runs the built server for a large company, and checks what its busiest calls answer.

It has 30 locations, 5 contract types, 1,000 employees, and 40 topics of 12 passages. The times are
printed for a reader, and aren't checked, since they depend on the machine.
"""
import json
import os
import re
import subprocess
import time
import urllib.error
import urllib.request
import uuid
from concurrent.futures import ThreadPoolExecutor

LOCATIONS, CONTRACTS, EMPLOYEES, TOPICS = 30, 5, 1000, 40
BANDS = [(0, 2), (2, 5), (5, 10), (10, None)]
OWNER = {"email": "owner@example.com", "password": "a-long-password"}


class Refusal(Exception):
    pass


def new_browser():
    return urllib.request.build_opener(urllib.request.HTTPCookieProcessor(), urllib.request.ProxyHandler({}))


owners_browser = new_browser()


def call(export, browser=owners_browser, /, **arguments):
    headers = {"content-type": "application/json", "idempotency-key": str(uuid.uuid4()), "origin": os.environ["URL"]}
    request = urllib.request.Request(f"{os.environ['URL']}/_calls/{export}", json.dumps(arguments).encode(), headers)
    try:
        return json.loads(browser.open(request).read() or "null")
    except urllib.error.HTTPError as refusal:
        raise Refusal(f"{export}: {refusal.code} {refusal.read().decode()}")


def check_refused_as_changed(export, /, **arguments):
    try:
        call(export, **arguments)
    except Refusal as refusal:
        assert "changed_elsewhere" in str(refusal), refusal
    else:
        raise SystemExit(f"{export} went through")


def timed(export, /, **arguments):
    start = time.monotonic()
    result = call(export, **arguments)
    print(f"{export}: {time.monotonic() - start:.3f} s")
    return result


def sign_in_once_started():
    for _ in range(300):
        try:
            return call("account/sign_in", **OWNER)
        except urllib.error.URLError:
            time.sleep(0.1)
    raise SystemExit("the server didn't start")


def add_company():
    for kind, count in [("location", LOCATIONS), ("contract", CONTRACTS)]:
        for number in range(count):
            call("categories/add", kind=kind, name=f"{kind} {number}")
    lists = call("categories/list")
    return [[it["id"] for it in lists[name]] for name in ["locations", "contracts"]]


def add_topic(title, locations):
    topic = call("topics/add", title=title)
    for region in range(3):
        for first, under in BANDS:
            conditions = {"locations": {"mode": "only", "ids": locations[region::3]}, "min_years": first, "under_years": under}
            text = f"Region {region}, from {first} years. " + "This is the policy. " * 75
            call("passages/add", topic_id=topic, content={"conditions": conditions, "text": text})


def delete_topic(topic):
    timed("topics/remove", id=topic, seen=call("topics/one", id=topic)["fingerprint"])


def publish():
    revision = timed("publishing/review")["draft_revision"]
    return timed("publishing/publish", seen=revision, note="")


def publish_just(topic):
    return timed("one_topic/publish", id=topic, seen=timed("one_topic/review", id=topic)["stamp"], note="")


def reword(topic, place, text):
    passage = call("topics/one", id=topic)["topic"]["passages"][place]
    was = {"conditions": passage["conditions"], "text": passage["text"]}
    call("passages/update", topic_id=topic, id=passage["id"], change={"was": was, "now": {**was, "text": text}})


def invite_employees(count, locations, contracts):
    for number in range(count):
        employment = {"location": locations[number % LOCATIONS], "contract": contracts[number // LOCATIONS % CONTRACTS], "started_on": f"{2000 + number % 23}-06-15"}
        call("people/invite", details={"name": f"Person {number}", "employment": employment}, email=f"p{number}@example.com", role="employee")


def wait_for_mail(count):
    """Until this many mails about someone's handbook have gone out since the start."""
    for _ in range(600):
        with open("server.log") as log:
            sent = log.read().count("Please read it, and acknowledge it.")
        if sent >= count:
            break
        time.sleep(0.2)
    assert sent == count, (sent, count)


def accept_invitations(count):
    """The server prints each mail in its log."""
    for _ in range(600):
        with open("server.log") as log:
            codes = re.findall(r"/reset#([\w-]+)", log.read())
        if len(codes) == count:
            break
        time.sleep(0.1)
    with ThreadPoolExecutor(4) as pool:
        list(pool.map(lambda code: call("reset/set_password", code=code, password="a-long-password"), codes))
    assert not any(it["is_invited"] for it in call("people/list"))


def acknowledge(browser):
    version = call("reading/mine", browser)["ready"]
    call("reading/acknowledge", browser, seen=version["text_stamp"], shown=version["version_key"])


def sign_in_and_acknowledge(number):
    browser = new_browser()
    call("account/sign_in", browser, email=f"p{number}@example.com", password="a-long-password")
    acknowledge(browser)
    return browser


def check():
    locations, contracts = add_company()
    for number in range(TOPICS):
        add_topic(f"Topic {number}", locations)
    invite_employees(EMPLOYEES, locations, contracts)

    [owner] = [it for it in call("people/list") if it["is_me"]]
    mine = {**owner["details"], "employment": {"location": locations[1], "contract": contracts[0], "started_on": "2001-01-01"}}
    call("employees/update", id=owner["id"], change={"was": owner["details"], "now": mine})
    assert publish() == 1
    assert timed("readership/impact")["readers"] == 1
    accept_invitations(EMPLOYEES)
    assert all(it["standing"] == "not_acknowledged" for it in timed("people/list"))
    acknowledge(owners_browser)
    with ThreadPoolExecutor(4) as pool:
        list(pool.map(sign_in_and_acknowledge, range(EMPLOYEES)))
    assert all(it["standing"] == {"unread": 0} and it["acknowledged_on"] for it in timed("people/list"))

    add_topic("One more", locations)
    assert timed("readership/impact")["changed"] == EMPLOYEES + 1
    assert publish() == 2
    assert all(it["standing"] == {"unread": 1} for it in timed("people/list"))
    sections = timed("reading/mine")["ready"]["sections"]
    assert len(sections) == TOPICS + 1
    assert all(it["text"].startswith("Region 1, from 10 years.") for it in sections)
    assert timed("anniversaries/mine")["ready"]["changes"] == []

    # One topic is renamed in each of 20 editions, and then written again. Nobody has read any of
    # them, so everyone's flags have to follow it through them all.
    topic = call("topics/draft")["topics"][0]
    for number in range(20):
        topic["title"] = call("topics/rename", id=topic["id"], title={"was": topic["title"], "now": f"Title {number}"})
        call("publishing/publish", seen=call("publishing/review")["draft_revision"], note="")
    delete_topic(topic["id"])
    add_topic(topic["title"], locations)
    assert publish() == 23
    assert all(it["standing"] == {"unread": 1} for it in timed("people/list"))
    assert [it["change"]["title"] for it in timed("reading/mine")["ready"]["flags"]] == ["One more"]
    assert len(call("people/list")) == EMPLOYEES + 1

    # The first edition mailed the owner, and only the second changed anyone's text.
    assert timed("reminders/count") == EMPLOYEES + 1
    timed("reminders/send", seen=EMPLOYEES + 1)
    assert call("reminders/count") == 0
    wait_for_mail(1 + 2 * (EMPLOYEES + 1))

    # One topic is reworded for everyone and goes out alone, while another is half written.
    topic, unfinished = call("topics/draft")["topics"][0]["id"], call("topics/add", title="Unfinished")
    for place in range(3 * len(BANDS)):
        reword(topic, place, "Put right.")
    assert call("one_topic/review", id=topic)["impact"]["changed"] == EMPLOYEES + 1
    assert publish_just(topic) == 24
    assert all(it["standing"] == {"unread": 2} for it in timed("people/list"))
    wait_for_mail(1 + 3 * (EMPLOYEES + 1))
    delete_topic(unfinished)


def check_longest_passages():
    """Someone's flags, or one topic, can hold more text than the 2 MB that fit in a request."""
    def add_longest(title, count):
        topic = call("topics/add", title=title)
        for _ in range(count):
            call("passages/add", topic_id=topic, content={"conditions": {}, "text": "休" * 10_000})
        return topic

    def change_last_character(topic):
        reword(topic, -1, "休" * 9_999 + "!")

    def marking_read():
        version = call("reading/mine")["ready"]
        return {"seen": version["stamp"], "shown": version["version_key"]}

    topics = [add_longest(f"Long {number}", 1) for number in range(70)]
    publish()
    stale = marking_read()
    change_last_character(topics[-1])
    publish()
    check_refused_as_changed("reading/mark_read", **stale)
    timed("reading/mark_read", **marking_read())
    assert call("reading/flag_count") == 0
    mine = timed("records/mine")
    record = timed("records/one", person_id=mine["person_id"], number=mine["records"][0]["number"])
    assert record["sections"] == call("reading/mine")["ready"]["sections"]

    # This topic grows to 122 passages: one for each of 61 lengths of service, in and out of a location.
    topic, location = topics[0], call("categories/list")["locations"][0]["id"]
    call("passages/remove", topic_id=topic, seen=call("topics/one", id=topic)["topic"]["passages"][0])
    for years in range(61):
        for mode in ["only", "except"]:
            conditions = {"locations": {"mode": mode, "ids": [location]}, "min_years": years, "under_years": years + 1 if years < 60 else None}
            call("passages/add", topic_id=topic, content={"conditions": conditions, "text": "暇" * 10_000})
    stale = call("one_topic/review", id=topic)["stamp"]
    change_last_character(topic)
    check_refused_as_changed("one_topic/publish", id=topic, seen=stale, note="")
    publish_just(topic)
    assert call("reading/flag_count") == 1

    topic = add_longest("Longest", 70)
    stale = call("topics/one", id=topic)["fingerprint"]
    change_last_character(topic)
    check_refused_as_changed("topics/remove", id=topic, seen=stale)
    delete_topic(topic)
    assert all(it["id"] != topic for it in call("topics/draft")["topics"])


def run_on_server(*checks):
    settings = {"ADMIN_EMAIL": OWNER["email"], "ADMIN_PASSWORD": OWNER["password"], "SMTP": "log"}
    server = subprocess.Popen([os.environ["PROGRAM"]], env={**os.environ, **settings}, stdout=open("server.log", "w"), stderr=subprocess.STDOUT)
    try:
        sign_in_once_started()
        for each_check in checks:
            each_check()
    finally:
        server.terminate()
        server.wait()


if __name__ == "__main__":
    run_on_server(check, check_longest_passages)
