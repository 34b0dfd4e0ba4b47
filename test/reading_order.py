#!/usr/bin/env python3
"""Opens each screen that shows a title or a passage in Chromium, and checks where the words are.

It looks for a few lines wherever they are on the screen, whatever markup they're in. Their words
have to be drawn in order, and a line that stands alone has to start from its own side.
"""
import json
import os
import select
import shutil
import subprocess
import sys
import time
from datetime import date

sys.dont_write_bytecode = True
from helpers import acknowledge, add_topic, call, delete_topic, owners_browser, publish, reword, run_on_server

# Each has its direction, and its pieces in the order in which they're drawn from its own side.
TITLE = ("rtl", ["נסיעות ", "HR ", "לחול", "!"])
OTHER_TITLE = ("rtl", ["إجازة ", "VIP ", "سنوية"])
GONE_TITLE = ("rtl", ["חניה ", "EV"])
NEW_TITLE = ("rtl", ["مصاريف ", "IT"])
PARAGRAPH = ("rtl", ["יש ", "לקבל אישור מ-", "HR ", "לפני הזמנת טיסה", "."])
BULLET = ("rtl", ["25 ", "يوماً ", "من الإجازة"])
ENGLISH = ("ltr", ["The word ", "שלום ", "means hello", "."])
LATIN_FIRST = ("ltr", ["HR ", "צריכים לאשר כל טיסה", "."])
ENGLISH_BULLET = ("ltr", ["Ask ", "משה ", "first", "."])

# The end of a Hebrew line whose first word was "HR" until it was revised.
TURNED = ("rtl", ["בודקים ", "את ", "IT ", "בכל שנה", "."])
LINES = [TITLE, OTHER_TITLE, GONE_TITLE, NEW_TITLE, PARAGRAPH, BULLET, ENGLISH, LATIN_FIRST, ENGLISH_BULLET]


def text(line):
    return "".join(line[1])


PASSAGE = "\n".join([text(PARAGRAPH), f"- {text(BULLET)}", f"- {text(ENGLISH_BULLET)}", text(ENGLISH), text(LATIN_FIRST)])

# Returns each place where one of the lines is shown or typed, with what's wrong there, if anything.
INSPECT = """lines => {
  const letters = [], found = [];
  const walker = document.createTreeWalker(document.body, NodeFilter.SHOW_TEXT);
  for (let node; node = walker.nextNode();) {
    const parent = node.parentElement;
    if (!parent.checkVisibility() || parent.closest("textarea, .sr-only, [aria-live]:not(dialog *)")) continue;
    for (let at = 0; at < node.length; at++) letters.push({ node, at });
  }
  const shown = letters.map(it => it.node.data[it.at]).join("");
  const boxAt = index => {
    const range = new Range(), { node, at } = letters[index];
    range.setStart(node, at);
    range.setEnd(node, at + 1);
    return range.getBoundingClientRect();
  };

  for (const [direction, pieces] of lines) {
    const line = pieces.join(""), sign = direction == "rtl" ? -1 : 1;
    for (let start = shown.indexOf(line); start >= 0; start = shown.indexOf(line, start + 1)) {
      const boxes = pieces.map((_, i) => boxAt(start + pieces.slice(0, i).join("").length));
      let block = letters[start].node.parentElement, fault = null;
      while (getComputedStyle(block).display == "inline") block = block.parentElement;
      const isAlone = block.textContent.replace(/[\\u2068\\u2069]/g, "").trim() == line;
      const room = block.closest(".then-and-now > div, .topic-name, article, nav, main, dialog").getBoundingClientRect();
      const [left, right] = [Math.min(...boxes.map(it => it.left)) - room.left, room.right - Math.max(...boxes.map(it => it.right))];
      if (boxes.some((box, i) => i > 0 && box.top < boxes[i - 1].bottom - 5 && (box.x - boxes[i - 1].x) * sign <= 0)) {
        fault = "its words are out of order";
      } else if (isAlone && !block.matches(".back, .back *") && (right - left) * sign <= 0) {
        fault = "it starts from the wrong side";
      } else if (isAlone && block.closest("li")?.textContent == line && !block.closest("li").matches(`:dir(${direction})`)) {
        fault = "its dot is on the wrong side";
      }
      found.push({ line, place: block.outerHTML.slice(0, 200), fault });
    }

    for (const field of document.querySelectorAll("input, textarea")) {
      if (!field.value.includes(line)) continue;
      const style = getComputedStyle(field);
      const fits = field.matches("textarea") ? style.unicodeBidi == "plaintext" : style.direction == direction;
      found.push({ line, place: field.outerHTML.slice(0, 200), fault: fits ? null : "it's typed in the wrong direction" });
    }
  }
  return found;
}"""


class Browser:
    """One tab at a time, driven through Chromium's debugging pipe."""

    def __init__(self, program):
        command = 'exec "$0" --headless --no-sandbox --no-proxy-server --user-data-dir=profile --remote-debugging-pipe 3<&0 4>&1 >/dev/null 2>&1'
        self.process = subprocess.Popen(["sh", "-c", command, program], stdin=subprocess.PIPE, stdout=subprocess.PIPE)
        self.tab, self.session, self.sent, self.unread = None, {}, 0, b""

    def send(self, method, **params):
        self.sent += 1
        self.process.stdin.write(json.dumps({"id": self.sent, "method": method, "params": params, **self.session}).encode() + b"\0")
        self.process.stdin.flush()
        while True:
            while b"\0" not in self.unread:
                assert select.select([self.process.stdout], [], [], 60)[0], f"Chromium didn't answer {method}"
                self.unread += os.read(self.process.stdout.fileno(), 1 << 20) or sys.exit("Chromium stopped")
            message, self.unread = self.unread.split(b"\0", 1)
            if (reply := json.loads(message)).get("id") == self.sent:
                return reply["result"]

    def run(self, function, *arguments):
        reply = self.send("Runtime.evaluate", expression=f"({function})(...{json.dumps(arguments)})", returnByValue=True)
        assert "exceptionDetails" not in reply, reply
        return reply["result"].get("value")

    def wait_for(self, selector, words=""):
        for _ in range(300):
            if self.run("(selector, words) => [...document.querySelectorAll(selector)].some(it => it.textContent.includes(words))", selector, words):
                return
            time.sleep(0.1)
        sys.exit(f"there's no {selector} {words}")

    def visit(self, path):
        """It takes a new tab, since a page may ask before it's left."""
        self.session = {}
        if self.tab:
            self.send("Target.closeTarget", targetId=self.tab)
        self.tab = self.send("Target.createTarget", url="about:blank")["targetId"]
        self.session = {"sessionId": self.send("Target.attachToTarget", targetId=self.tab, flatten=True)["sessionId"]}
        self.send("Emulation.setDeviceMetricsOverride", width=1400, height=1000, deviceScaleFactor=1, mobile=False)
        self.send("Page.navigate", url=os.environ["URL"] + path)
        self.wait_for("main h1")

        # The server draws the first screen, and a press can be lost while the script takes it over.
        # Only the script opens the region for toasts.
        self.wait_for("[aria-label=Notifications]:popover-open")

    def click(self, selector, words=""):
        self.wait_for(selector, words)
        x, y = self.run("""(selector, words) => {
          const box = [...document.querySelectorAll(selector)].find(it => it.textContent.includes(words)).getBoundingClientRect();
          return [box.x + box.width / 2, box.y + box.height / 2];
        }""", selector, words)
        for kind in ["mousePressed", "mouseReleased"]:
            self.send("Input.dispatchMouseEvent", type=kind, x=x, y=y, button="left", clickCount=1)

    def type(self, selector, words):
        self.click(selector)
        self.send("Input.insertText", text=words)

    def close(self):
        self.process.terminate()
        self.process.wait()


def check_screens(browser):
    faults = []

    def look(name, *expected):
        """`expected` has lines that must be on the screen, so that an empty one can't pass."""
        for _ in range(300):
            found = browser.run(INSPECT, LINES + [it for it in expected if it not in LINES])
            missing = [text(line) for line in expected if not any(it["line"] == text(line) for it in found)]
            if not missing:
                break
            time.sleep(0.1)
        assert not missing, f"{name} doesn't show {missing}"
        faults.extend(f"{name}: {it['fault']}: {it['place']}" for it in found if it["fault"])

    # The owner is an employee too, whose text changes at their next anniversary and at a later one.
    call("categories/add", kind="location", name="London")
    call("categories/add", kind="contract", name="Full-time")
    lists = call("categories/list")
    [owner] = call("people/list")
    employment = {"location": lists["locations"][0]["id"], "contract": lists["contracts"][0]["id"], "started_on": date.today().isoformat()}
    call("employees/update", id=owner["id"], change={"was": owner["details"], "now": {**owner["details"], "employment": employment}})
    careers = [({"under_years": 1}, PASSAGE), ({"min_years": 1, "under_years": 2}, PASSAGE + "\nMore."), ({"min_years": 2}, "Less.")]
    topic, other = add_topic(text(TITLE), *careers), add_topic(text(OTHER_TITLE), *careers)
    gone, renamed = add_topic(text(GONE_TITLE), ({}, PASSAGE)), add_topic("Expenses", ({}, f"HR {text(TURNED)}"))
    publish()
    acknowledge(owners_browser)
    [cookies] = [it.cookiejar for it in owners_browser.handlers if hasattr(it, "cookiejar")]
    browser.send("Storage.setCookies", cookies=[{"name": it.name, "value": it.value, "url": os.environ["URL"]} for it in cookies])

    whole = [TITLE, PARAGRAPH, BULLET, ENGLISH, LATIN_FIRST, ENGLISH_BULLET]
    for path in ["/", "/preview", f"/draft/{topic}", "/anniversary", f"/records/{owner['id']}/1"]:
        browser.visit(path)
        look(path, *whole)
    browser.send("Emulation.setEmulatedMedia", media="print")
    look("a printed record", *whole)
    browser.visit("/anniversary")
    browser.click("[role=switch]")
    browser.wait_for(".text-diff")
    look("the anniversary's differences", *whole)

    browser.visit(f"/draft/{topic}/passages/{call('topics/one', id=topic)['topic']['passages'][0]['id']}")
    look("a passage's form", *whole)
    for action in ["Rename topic", "Delete topic"]:
        browser.visit(f"/draft/{topic}")
        browser.click("[aria-label=More]")
        browser.click("[role=menuitem]", action)
        browser.wait_for("dialog[open]")
        look(action, TITLE)

    # The draft gets a gap, and then changes of every kind.
    call("topics/rename", id=renamed, title={"was": "Expenses", "now": text(NEW_TITLE)})
    call("passages/remove", topic_id=other, seen=call("topics/one", id=other)["topic"]["passages"][2])
    browser.visit("/draft")
    browser.type("input[name=title]", text(TITLE))
    browser.click("button", "Add topic")
    browser.wait_for("form", "already a topic")
    look("the draft", TITLE, OTHER_TITLE)
    for path in ["/publish", f"/publish/{other}"]:
        browser.visit(path)
        look("a refusal", OTHER_TITLE)

    call("passages/add", topic_id=other, content={"conditions": {"min_years": 2}, "text": "Less."})
    reword(topic, 0, PASSAGE + "\nAnd more.")
    reword(renamed, 0, f"מנהלים {text(TURNED)}\n{PASSAGE}")
    delete_topic(gone)
    browser.visit("/publish")
    browser.wait_for(".impact li")
    look("/publish", *whole, GONE_TITLE, NEW_TITLE, TURNED)
    browser.visit(f"/publish/{renamed}")
    look("publishing one topic", *whole[1:], NEW_TITLE, TURNED)
    publish()
    browser.visit("/")
    look("flags", *whole, GONE_TITLE, NEW_TITLE, TURNED)
    assert not faults, f"{len(faults)} faults:\n" + "\n".join(faults)


def check():
    browser = Browser(CHROMIUM)
    try:
        check_screens(browser)
    finally:
        browser.close()


CHROMIUM = shutil.which("chromium") or shutil.which("chromium-browser") or shutil.which("google-chrome")

if __name__ == "__main__":
    if CHROMIUM:
        run_on_server(check)
    else:
        with open(os.environ["SKIP_FILE"], "w") as reason:
            reason.write("there's no Chromium")
