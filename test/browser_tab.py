"""What the tests in a real browser share: driving Chromium, and judging its ink."""
import base64
import json
import os
import select
import shutil
import subprocess
import sys
import time
from contextlib import contextmanager

from built_server import PORT, headers, signed_in_server
from pdf_text import sheets

CHROMIUM = (os.environ.get("CHROME_PATH") or os.environ.get("CHROME")
            or shutil.which("chromium") or shutil.which("google-chrome"))
SITE = f"http://127.0.0.1:{PORT}"

# A printer leaves out backgrounds, so this paints each color on white to find what it puts down.
INK = """element => {
  const paper = document.createElement('canvas').getContext('2d');
  paper.fillStyle = 'white';
  paper.fillRect(0, 0, 1, 1);
  for (let at = element; at; at = at.parentElement) paper.globalAlpha *= getComputedStyle(at).opacity;
  paper.fillStyle = getComputedStyle(element).color;
  if (element.checkVisibility({visibilityProperty: true})) paper.fillRect(0, 0, 1, 1);
  return [...paper.getImageData(0, 0, 1, 1).data].slice(0, 3);
}"""


class Tab:
    """A tab of Chromium's, driven by its DevTools protocol."""

    def __init__(self, browser):
        self.browser, self.last_id, self.unread, self.session = browser, 0, b"", {}
        target = self.send("Target.createTarget", url="about:blank")
        self.session = self.send("Target.attachToTarget", flatten=True, **target)

    def send(self, method, patience=120, **params):
        self.last_id += 1
        message = {"id": self.last_id, "method": method, "params": params} | self.session
        self.browser.stdin.write(json.dumps(message).encode() + b"\0")
        while True:
            while b"\0" not in self.unread:
                assert select.select([self.browser.stdout], [], [], patience)[0], f"Chromium is stuck in {method}"
                more = self.browser.stdout.read(65536)
                assert more, "Chromium has stopped"
                self.unread += more
            text, self.unread = self.unread.split(b"\0", 1)
            reply = json.loads(text)
            if reply.get("id") == self.last_id:
                assert "error" not in reply, reply
                return reply["result"]

    def evaluate(self, script):
        reply = self.send("Runtime.evaluate", expression=script, returnByValue=True)
        assert "exceptionDetails" not in reply, reply
        return reply["result"].get("value")

    def sign_in(self):
        """Takes the session of whoever the script last signed in as."""
        for cookie in headers["cookie"].split("; "):
            name, value = cookie.split("=", 1)
            self.send("Network.setCookie", url=SITE, name=name, value=value, secure=name.startswith("__"))

    def wait_for(self, selector):
        deadline = time.monotonic() + 60
        while not self.evaluate(f"document.querySelector({json.dumps(selector)}) !== null"):
            assert time.monotonic() < deadline, f"the page never showed {selector}"
            time.sleep(0.05)

    def click(self, selector):
        self.wait_for(selector)
        self.evaluate(f"document.querySelector({json.dumps(selector)}).click()")

    def click_until(self, selector, outcome):
        """A click in the instant after the page is first drawn can be lost."""
        deadline = time.monotonic() + 60
        self.wait_for(selector)
        while not self.evaluate(f"document.querySelector({json.dumps(outcome)}) !== null"):
            assert time.monotonic() < deadline, f"the page never showed {outcome}"
            self.click(selector)
            time.sleep(0.5)

    def choose_night_colors(self):
        self.click_until("[aria-label='Night colors']", ".lights-night")

    def start_at_night(self):
        """Signs in, and chooses night colors for each screen that's visited later."""
        self.sign_in()
        self.send("Page.navigate", url=SITE)
        self.choose_night_colors()

    def visit_at_night(self, url):
        """The server can't know that night colors were chosen, so the script throws away the screen
        that it drew. This waits for the script's own."""
        self.send("Page.navigate", url=url)
        self.wait_for(".lights-unchanged [aria-label='Night colors'][aria-pressed=true]")

    def unfold_history(self):
        self.evaluate("document.querySelectorAll('.history').forEach(history => history.open = true)")

    def set_media(self, media, scheme):
        features = [{"name": "prefers-color-scheme", "value": scheme}]
        self.send("Emulation.setEmulatedMedia", media=media, features=features)
        self.evaluate("document.getAnimations().forEach(change => change.finish())")

    def print_sheets(self, paper, patience=120):
        """Returns the text of each sheet, without spaces, or fails after `patience` seconds."""
        return sheets(base64.b64decode(self.send("Page.printToPDF", patience, **paper)["data"]))


@contextmanager
def open_tab():
    # Chromium talks on descriptors 3 and 4. Its sandbox won't start as root, and it loads only our page.
    command = ["sh", "-c", 'exec "$@" 3<&0 4>&1 >chromium.log 2>&1', "sh", CHROMIUM, "--headless",
               "--no-sandbox", "--remote-debugging-pipe", f"--user-data-dir={os.getcwd()}/profile"]
    browser = subprocess.Popen(command, stdin=subprocess.PIPE, stdout=subprocess.PIPE, bufsize=0)
    try:
        yield Tab(browser)
    finally:
        browser.stdin.close()  # which tells it to quit
        try:
            browser.wait(20)
        finally:
            browser.kill()


@contextmanager
def server_and_tab():
    """Starts the built server and a tab, or skips the script if there's no Chromium."""
    if not CHROMIUM:
        with open(os.environ["SKIP_FILE"], "w") as reason:
            reason.write("Chromium isn't on the PATH, or in CHROME_PATH")
        sys.exit()
    with signed_in_server(), open_tab() as tab:
        yield tab


def contrast_on_white(ink):
    """This is WCAG's ratio, which has to be 4.5 or more for text."""
    shares = [part / 255 for part in ink]
    red, green, blue = [s / 12.92 if s <= 0.04045 else ((s + 0.055) / 1.055) ** 2.4 for s in shares]
    return 1.05 / (0.2126 * red + 0.7152 * green + 0.0722 * blue + 0.05)


def check_is_dark(tab):
    assert tab.evaluate("getComputedStyle(document.documentElement).colorScheme") == "dark"
