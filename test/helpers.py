"""What the scripts in test/ and slow/ share. It runs the built server, and makes the page's calls."""
import json
import os
import re
import subprocess
import time
import urllib.error
import urllib.request
import uuid
from concurrent.futures import ThreadPoolExecutor

LOCATIONS, CONTRACTS = 30, 5
BANDS = [(0, 2), (2, 5), (5, 10), (10, None)]
PASSWORD = "a-long-password"
OWNER = {"email": "owner@example.com", "password": PASSWORD}


# The server

class Refusal(Exception):
    pass


def new_browser():
    return urllib.request.build_opener(urllib.request.HTTPCookieProcessor(), urllib.request.ProxyHandler({}))


owners_browser = new_browser()


def call(export, browser=owners_browser, /, **arguments):
    headers = {"content-type": "application/json", "idempotency-key": str(uuid.uuid4()), "origin": os.environ["URL"]}
    request = urllib.request.Request(f"{os.environ['URL']}/_calls/{export}", json.dumps(arguments).encode(), headers)
    try:
        return json.loads(browser.open(request).read() or "null")
    except urllib.error.HTTPError as refusal:
        raise Refusal(f"{export}: {refusal.code} {refusal.read().decode()}")


def timed(export, /, **arguments):
    start = time.monotonic()
    result = call(export, **arguments)
    print(f"{export}: {time.monotonic() - start:.3f} s")
    return result


def sign_in_once_started():
    for _ in range(300):
        try:
            return call("account/sign_in", **OWNER)
        except urllib.error.URLError:
            time.sleep(0.1)
    raise SystemExit("the server didn't start")


def run_on_server(*checks):
    settings = {"ADMIN_EMAIL": OWNER["email"], "ADMIN_PASSWORD": OWNER["password"], "SMTP": "log"}
    server = subprocess.Popen([os.environ["PROGRAM"]], env={**os.environ, **settings}, stdout=open("server.log", "w"), stderr=subprocess.STDOUT)
    try:
        sign_in_once_started()
        for each_check in checks:
            each_check()
    finally:
        server.terminate()
        server.wait()


# The draft

def add_company():
    for kind, count in [("location", LOCATIONS), ("contract", CONTRACTS)]:
        for number in range(count):
            call("categories/add", kind=kind, name=f"{kind} {number}")
    lists = call("categories/list")
    return [[it["id"] for it in lists[name]] for name in ["locations", "contracts"]]


def add_topic(title, *passages):
    """Each passage is its conditions and its text. Returns the topic's id."""
    topic = call("topics/add", title=title)
    for conditions, text in passages:
        call("passages/add", topic_id=topic, content={"conditions": conditions, "text": text})
    return topic


def regional_passages(locations):
    """One for each of three regions and each of the bands of service."""
    for region in range(3):
        for first, under in BANDS:
            conditions = {"locations": {"mode": "only", "ids": locations[region::3]}, "min_years": first, "under_years": under}
            yield conditions, f"Region {region}, from {first} years. " + "This is the policy. " * 75


def reword(topic, place, text):
    passage = call("topics/one", id=topic)["topic"]["passages"][place]
    was = {"conditions": passage["conditions"], "text": passage["text"]}
    call("passages/update", topic_id=topic, id=passage["id"], change={"was": was, "now": {**was, "text": text}})


# `send` makes each of these calls, so that a script can print or check how long they take.

def delete_topic(topic, send=call):
    send("topics/remove", id=topic, seen=call("topics/one", id=topic)["fingerprint"])


def publish(send=call):
    return send("publishing/publish", seen=send("publishing/review")["draft_revision"], note="")


def publish_just(topic, send=call):
    return send("one_topic/publish", id=topic, seen=send("one_topic/review", id=topic)["stamp"], note="")


# Employees

def invite_employees(count, locations, contracts):
    for number in range(count):
        employment = {"location": locations[number % LOCATIONS], "contract": contracts[number // LOCATIONS % CONTRACTS], "started_on": f"{2000 + number % 23}-06-15"}
        call("people/invite", details={"name": f"Person {number}", "employment": employment}, email=f"p{number}@example.com", role="employee")


def accept_invitations(count):
    """The server prints each mail in its log."""
    for _ in range(600):
        with open("server.log") as log:
            codes = re.findall(r"/reset#([\w-]+)", log.read())
        if len(codes) == count:
            break
        time.sleep(0.1)
    with ThreadPoolExecutor(4) as pool:
        list(pool.map(lambda code: call("reset/set_password", code=code, password=PASSWORD), codes))
    assert not any(it["is_invited"] for it in call("people/list"))


def acknowledge(browser):
    version = call("reading/mine", browser)["ready"]
    call("reading/acknowledge", browser, seen=version["text_stamp"], shown=version["version_key"])


def sign_in_and_acknowledge(number):
    browser = new_browser()
    call("account/sign_in", browser, email=f"p{number}@example.com", password=PASSWORD)
    acknowledge(browser)
    return browser


def marking_read(browser, send=call):
    """The arguments that their page would give to Mark as read."""
    version = send("reading/mine", browser)["ready"]
    return {"seen": version["stamp"], "shown": version["version_key"]}


def mark_read(browser, send=call):
    send("reading/mark_read", browser, **marking_read(browser, send))


def wait_for_mail(count):
    """Until this many mails about someone's handbook have gone out since the start."""
    for _ in range(600):
        with open("server.log") as log:
            sent = log.read().count("Please read it, and acknowledge it.")
        if sent >= count:
            break
        time.sleep(0.2)
    assert sent == count, (sent, count)
