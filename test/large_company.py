#!/usr/bin/env python3
"""Runs the built server for a large company, and checks what its busiest calls answer.

It has 30 locations, 5 contract types, 1,000 employees, and 40 topics of 12 passages. The times are
printed for a reader, and aren't checked, since they depend on the machine.
"""
import sys
from concurrent.futures import ThreadPoolExecutor

sys.dont_write_bytecode = True
from helpers import (
    BANDS, Refusal, accept_invitations, acknowledge, add_company, add_topic, call, delete_topic,
    invite_employees, marking_read, owners_browser, publish, publish_just, regional_passages, reword,
    run_on_server, sign_in_and_acknowledge, timed, wait_for_mail,
)

EMPLOYEES, TOPICS = 1000, 40


def check_refused_as_changed(export, /, **arguments):
    try:
        call(export, **arguments)
    except Refusal as refusal:
        assert "changed_elsewhere" in str(refusal), refusal
    else:
        raise SystemExit(f"{export} went through")


def check():
    locations, contracts = add_company()
    for number in range(TOPICS):
        add_topic(f"Topic {number}", *regional_passages(locations))
    invite_employees(EMPLOYEES, locations, contracts)

    [owner] = [it for it in call("people/list") if it["is_me"]]
    mine = {**owner["details"], "employment": {"location": locations[1], "contract": contracts[0], "started_on": "2001-01-01"}}
    call("employees/update", id=owner["id"], change={"was": owner["details"], "now": mine})
    assert publish(timed) == 1
    assert timed("readership/impact")["readers"] == 1
    accept_invitations(EMPLOYEES)
    assert all(it["standing"] == "not_acknowledged" for it in timed("people/list"))
    acknowledge(owners_browser)
    with ThreadPoolExecutor(4) as pool:
        list(pool.map(sign_in_and_acknowledge, range(EMPLOYEES)))
    assert all(it["standing"] == {"unread": 0} and it["acknowledged_on"] for it in timed("people/list"))

    add_topic("One more", *regional_passages(locations))
    assert timed("readership/impact")["changed"] == EMPLOYEES + 1
    assert publish(timed) == 2
    assert all(it["standing"] == {"unread": 1} for it in timed("people/list"))
    sections = timed("reading/mine")["ready"]["sections"]
    assert len(sections) == TOPICS + 1
    assert all(it["text"].startswith("Region 1, from 10 years.") for it in sections)
    assert timed("anniversaries/mine")["ready"]["changes"] == []

    # One topic is renamed in each of 20 editions, and then written again. Nobody has read any of
    # them, so everyone's flags have to follow it through them all.
    topic = call("topics/draft")["topics"][0]
    for number in range(20):
        topic["title"] = call("topics/rename", id=topic["id"], title={"was": topic["title"], "now": f"Title {number}"})
        publish()
    delete_topic(topic["id"], timed)
    add_topic(topic["title"], *regional_passages(locations))
    assert publish(timed) == 23
    assert all(it["standing"] == {"unread": 1} for it in timed("people/list"))
    assert [it["change"]["title"] for it in timed("reading/mine")["ready"]["flags"]] == ["One more"]
    assert len(call("people/list")) == EMPLOYEES + 1

    # The first edition mailed the owner, and only the second changed anyone's text.
    assert timed("reminders/count") == EMPLOYEES + 1
    timed("reminders/send", seen=EMPLOYEES + 1)
    assert call("reminders/count") == 0
    wait_for_mail(1 + 2 * (EMPLOYEES + 1))

    # One topic is reworded for everyone and goes out alone, while another is half written.
    topic, unfinished = call("topics/draft")["topics"][0]["id"], call("topics/add", title="Unfinished")
    for place in range(3 * len(BANDS)):
        reword(topic, place, "Put right.")
    assert call("one_topic/review", id=topic)["impact"]["changed"] == EMPLOYEES + 1
    assert publish_just(topic, timed) == 24
    assert all(it["standing"] == {"unread": 2} for it in timed("people/list"))
    wait_for_mail(1 + 3 * (EMPLOYEES + 1))
    delete_topic(unfinished, timed)


def check_longest_passages():
    """Someone's flags, or one topic, can hold more text than the 2 MB that fit in a request."""
    def add_longest(title, count):
        return add_topic(title, *[({}, "休" * 10_000)] * count)

    def change_last_character(topic):
        reword(topic, -1, "休" * 9_999 + "!")

    topics = [add_longest(f"Long {number}", 1) for number in range(70)]
    publish(timed)
    stale = marking_read(owners_browser)
    change_last_character(topics[-1])
    publish(timed)
    check_refused_as_changed("reading/mark_read", **stale)
    timed("reading/mark_read", **marking_read(owners_browser))
    assert call("reading/flag_count") == 0
    mine = timed("records/mine")
    record = timed("records/one", person_id=mine["person_id"], number=mine["records"][0]["number"])
    assert record["sections"] == call("reading/mine")["ready"]["sections"]

    # This topic grows to 122 passages: one for each of 61 lengths of service, in and out of a location.
    topic, location = topics[0], call("categories/list")["locations"][0]["id"]
    call("passages/remove", topic_id=topic, seen=call("topics/one", id=topic)["topic"]["passages"][0])
    for years in range(61):
        for mode in ["only", "except"]:
            conditions = {"locations": {"mode": mode, "ids": [location]}, "min_years": years, "under_years": years + 1 if years < 60 else None}
            call("passages/add", topic_id=topic, content={"conditions": conditions, "text": "暇" * 10_000})
    stale = call("one_topic/review", id=topic)["stamp"]
    change_last_character(topic)
    check_refused_as_changed("one_topic/publish", id=topic, seen=stale, note="")
    publish_just(topic, timed)
    assert call("reading/flag_count") == 1

    topic = add_longest("Longest", 70)
    stale = call("topics/one", id=topic)["fingerprint"]
    change_last_character(topic)
    check_refused_as_changed("topics/remove", id=topic, seen=stale)
    delete_topic(topic, timed)
    assert all(it["id"] != topic for it in call("topics/draft")["topics"])


run_on_server(check, check_longest_passages)
