#!/usr/bin/env python3
"""Opens a briefing in Chromium with its print styles, and checks that each label and count of hidden
cautions would be dark enough on white paper, and that a label is on every sheet that has some of its
note. The page's tests check their words, but can't see colors or sheets."""
import base64
import json
import os
import shutil
import subprocess
import sys
import time
from contextlib import contextmanager

from built_server import (
    PORT, become_an_officer, call, dismiss_the_officer, headers, retire, signed_in_server)
from pdf_text import sheets

CHROMIUM = (os.environ.get("CHROME_PATH") or os.environ.get("CHROME")
            or shutil.which("chromium") or shutil.which("google-chrome"))

BORROWED = "Borrowed from her sister Skua, IMO 9176187, and not observed on this ship"
HISTORY = "History only, from before a refit"
RETIRED = "History only, retired by Fleet editor on "
LONGEST_REASON = "W" * 200

# A printer leaves out backgrounds, so this paints each color on white to find what it puts down.
INK = """element => {
  const paper = document.createElement('canvas').getContext('2d');
  paper.fillStyle = 'white';
  paper.fillRect(0, 0, 1, 1);
  for (let at = element; at; at = at.parentElement) paper.globalAlpha *= getComputedStyle(at).opacity;
  paper.fillStyle = getComputedStyle(element).color;
  if (element.checkVisibility({visibilityProperty: true})) paper.fillRect(0, 0, 1, 1);
  return [...paper.getImageData(0, 0, 1, 1).data].slice(0, 3);
}"""
READ_NOTES = """[...document.querySelectorAll('.note:not(.own)')].map(note => ({
  label: note.querySelector('.note-label').textContent,
  inks: [...note.querySelectorAll('.note-label, .note-label :is(span, a), .note-text')].map(%s),
  break_inside: getComputedStyle(note).breakInside,
}))""" % INK
READ_COUNTS = "[...document.querySelectorAll('.on-sisters, .hidden-cautions :is(span, a)')].map(%s)" % INK
UNFOLD = "document.querySelectorAll('.history').forEach(history => history.open = true)"


class Tab:
    """A tab of Chromium's, driven by its DevTools protocol."""

    def __init__(self, browser):
        self.browser, self.last_id, self.unread, self.session = browser, 0, b"", {}
        target = self.send("Target.createTarget", url="about:blank")
        self.session = self.send("Target.attachToTarget", flatten=True, **target)

    def send(self, method, **params):
        self.last_id += 1
        message = {"id": self.last_id, "method": method, "params": params} | self.session
        self.browser.stdin.write(json.dumps(message).encode() + b"\0")
        while True:
            while b"\0" not in self.unread:
                more = self.browser.stdout.read(65536)
                assert more, "Chromium has stopped"
                self.unread += more
            text, self.unread = self.unread.split(b"\0", 1)
            reply = json.loads(text)
            if reply.get("id") == self.last_id:
                assert "error" not in reply, reply
                return reply["result"]

    def evaluate(self, script):
        reply = self.send("Runtime.evaluate", expression=script, returnByValue=True)
        assert "exceptionDetails" not in reply, reply
        return reply["result"].get("value")

    def wait_for(self, selector):
        deadline = time.monotonic() + 60
        while not self.evaluate(f"document.querySelector({json.dumps(selector)}) !== null"):
            assert time.monotonic() < deadline, f"the page never showed {selector}"
            time.sleep(0.05)

    def click(self, selector):
        self.wait_for(selector)
        self.evaluate(f"document.querySelector({json.dumps(selector)}).click()")

    def set_media(self, media, scheme):
        features = [{"name": "prefers-color-scheme", "value": scheme}]
        self.send("Emulation.setEmulatedMedia", media=media, features=features)
        self.evaluate("document.getAnimations().forEach(change => change.finish())")


@contextmanager
def open_tab():
    # Chromium talks on descriptors 3 and 4. Its sandbox won't start as root, and it loads only our page.
    command = ["sh", "-c", 'exec "$@" 3<&0 4>&1 >chromium.log 2>&1', "sh", CHROMIUM, "--headless",
               "--no-sandbox", "--remote-debugging-pipe", f"--user-data-dir={os.getcwd()}/profile"]
    browser = subprocess.Popen(command, stdin=subprocess.PIPE, stdout=subprocess.PIPE, bufsize=0)
    try:
        yield Tab(browser)
    finally:
        browser.stdin.close()  # which tells it to quit
        try:
            browser.wait(20)
        finally:
            browser.kill()


def add_ship():
    """Returns the id of a ship that has a borrowed note, one from before a refit, a retired one of
    several sheets and a hidden caution, and her sister's."""
    tern = call("ships/add", particulars={"name": "Tern", "imo": "9074729"})
    skua = call("ships/add", particulars={"name": "Skua", "imo": "9176187"})
    group = call("groups/create", design={"name": "Bird class"})
    for ship, topic in [(skua, "towing"), (tern, "engine")]:
        call("groups/add_ship", id=group, ship_id=ship)
        call("notes/write", ship_id=ship,
             observation={"topic": topic, "observed": "2020-02-01", "text": "Take care."})
    call("refits/record", ship_id=tern,
         work={"finished": "2021-06-01", "topics": ["engine"], "summary": "New engine"})
    for ship in [tern, skua]:
        call("notes/write", ship_id=ship,
             observation={"topic": "ice", "observed": "2020-02-01", "text": "Sticks.", "is_caution": True})

    become_an_officer()
    wrong = {"topic": "deck", "observed": "2020-02-01", "text": "\n".join(["Gone."] * 150)}
    note = call("notes/write", ship_id=tern, observation=wrong)
    dismiss_the_officer()
    retire(tern, note, wrong, LONGEST_REASON)
    return tern, skua


def contrast_on_white(ink):
    """This is WCAG's ratio, which has to be 4.5 or more for text."""
    shares = [part / 255 for part in ink]
    red, green, blue = [s / 12.92 if s <= 0.04045 else ((s + 0.055) / 1.055) ** 2.4 for s in shares]
    return 1.05 / (0.2126 * red + 0.7152 * green + 0.0722 * blue + 0.05)


def check_printout(tab, case, scheme="light"):
    tab.evaluate(UNFOLD)
    tab.set_media("print", scheme)
    notes = tab.evaluate(READ_NOTES)
    *labels, retired = [note["label"] for note in notes]
    assert labels == [BORROWED, HISTORY], (case, notes)
    assert retired.startswith(RETIRED) and retired.endswith(LONGEST_REASON), (case, retired)
    for note in notes:
        assert all(contrast_on_white(ink) >= 4.5 for ink in note["inks"]), (case, note)
        assert note["break_inside"] == "avoid", (case, note)
    counts = tab.evaluate(READ_COUNTS)
    assert len(counts) == 3 and all(contrast_on_white(ink) >= 4.5 for ink in counts), (case, counts)
    tab.set_media("screen", scheme)


def check_is_dark(tab):
    assert tab.evaluate("getComputedStyle(document.documentElement).colorScheme") == "dark"


def check_sheets(tab, briefing, tern, skua):
    """Adds notes from one line to several sheets long, and prints the briefing to a PDF."""
    kinds = [(skua, "towing", "Lent", BORROWED), (tern, "engine", "Past", HISTORY)]
    lengths = [1, 20, 35, 50, 150]
    for ship, topic, word, _ in kinds:
        for lines in lengths:
            text = "\n".join([f"{word}{lines}."] * lines)
            call("notes/write", ship_id=ship,
                 observation={"topic": topic, "observed": "2020-02-01", "text": text})
    tab.send("Page.navigate", url=briefing)
    tab.wait_for(f".history .note:nth-of-type({len(lengths) + 1})")
    tab.wait_for(f".borrowed:nth-of-type({len(lengths) + 1})")
    tab.evaluate(UNFOLD)
    tab.set_media("print", "light")
    printed = sheets(base64.b64decode(tab.send("Page.printToPDF")["data"]))
    for _, _, word, label in kinds:
        for lines in lengths:
            assert sum(sheet.count(f"{word}{lines}.") for sheet in printed) == lines, (word, lines)
        for number, sheet in enumerate(printed, 1):
            notes = sum(f"{word}{lines}." in sheet for lines in lengths)
            labels = sheet.count(label.replace(" ", ""))
            assert labels >= notes, f"sheet {number} has some of {notes} notes, but {labels} of: {label}"
    assert sum(sheet.count("Gone.") for sheet in printed) == 150
    for number, sheet in enumerate(printed, 1):
        if "Gone." in sheet:
            assert RETIRED.replace(" ", "") in sheet and LONGEST_REASON in sheet, number


def check(tab):
    site = f"http://127.0.0.1:{PORT}"
    tern, skua = add_ship()
    for cookie in headers["cookie"].split("; "):
        name, value = cookie.split("=", 1)
        tab.send("Network.setCookie", url=site, name=name, value=value, secure=name.startswith("__"))
    briefing = f"{site}/ships/{tern}"
    tab.send("Page.navigate", url=briefing)
    tab.wait_for(".history")
    check_printout(tab, "by day")
    check_printout(tab, "on a device that's set to dark", scheme="dark")

    tab.click("[aria-label='Night colors']")
    tab.wait_for(".lights-night")
    check_printout(tab, "in night colors")
    check_is_dark(tab)

    tab.send("Page.navigate", url=briefing)
    tab.wait_for(".lights-unchanged .history")
    check_printout(tab, "in night colors that were chosen earlier")
    check_is_dark(tab)
    check_sheets(tab, briefing, tern, skua)


if not CHROMIUM:
    with open(os.environ["SKIP_FILE"], "w") as reason:
        reason.write("Chromium isn't on the PATH, or in CHROME_PATH")
    sys.exit()
with signed_in_server(), open_tab() as tab:
    check(tab)
