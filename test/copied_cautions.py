#!/usr/bin/env python3
"""Copies a ship's cautions in Chromium, whose clipboard can refuse as the simulated one can't. Then
it copies a day's worth of the longest, by the button and by hand."""
import time

from browser_tab import SITE, server_and_tab
from records import add_ship, caution, write

FIELD = "document.querySelector('.caution-text textarea')"
COPIED = "Copied."
REFUSED = "The browser refused, so the text wasn't copied. Select it and copy it by hand."
LINES = [
    "Towing: Her bulb fouls our stern. (2020-02-10; Fleet editor; Polaris; Ridged ice)",
    "Steering: Jää <b> &\u00a0wind\u200b. (2020-02-20; Fleet editor)",
]
LAST = "No notes in use: Engine response, Deck fittings, Behavior in ice, Bridge and lights"


def set_clipboard_permission(tab, setting):
    tab.send("Browser.setPermission", permission={"name": "clipboard-write"}, setting=setting, origin=SITE)


def clipboard(tab):
    """The site forbids its pages to read the clipboard, so this pastes it."""
    tab.evaluate("document.addEventListener('paste', it => window.pasted = it.clipboardData.getData('text'))")
    tab.evaluate("window.pasted = ''")
    tab.send("Input.dispatchKeyEvent", type="keyDown", commands=["paste"])
    return tab.evaluate("window.pasted")


def fill_clipboard(tab):
    tab.send("Runtime.evaluate", expression="navigator.clipboard.writeText('Other')", awaitPromise=True)
    assert clipboard(tab) == "Other"


def open_text(tab, ship):
    tab.send("Page.navigate", url=f"{SITE}/ships/{ship}")
    tab.wait_for(".note")
    tab.click_until("main > header [aria-expanded]", ".caution-text")
    return tab.evaluate(f"{FIELD}.value")


def press_copy(tab, tone):
    """Returns what the page then says."""
    tab.send("Runtime.evaluate", expression="document.querySelector('.caution-text button').click()", userGesture=True)
    tab.wait_for(f".caution-text [role=status] .{tone}")
    return tab.evaluate("document.querySelector('.caution-text [role=status]').textContent")


def copy_by_hand(tab):
    tab.evaluate(f"{FIELD}.focus()")
    for command in ["selectAll", "copy"]:
        tab.send("Input.dispatchKeyEvent", type="keyDown", commands=[command])


def check_refusals(tab, ship):
    text = open_text(tab, ship)
    assert text.split("\n")[1:] == LINES + [LAST], text
    set_clipboard_permission(tab, "denied")
    assert press_copy(tab, "danger") == REFUSED
    assert tab.evaluate(f"{FIELD}.value") == text and clipboard(tab) == ""

    set_clipboard_permission(tab, "granted")
    assert press_copy(tab, "success") == COPIED and clipboard(tab) == text

    # A site that's served by plain HTTP has only an older way to copy, which may be refused too.
    fill_clipboard(tab)
    tab.evaluate("delete Navigator.prototype.clipboard; document.execCommand = () => false")
    assert press_copy(tab, "danger") == REFUSED and tab.evaluate(f"{FIELD}.value") == text
    tab.evaluate("delete document.execCommand")
    assert press_copy(tab, "success") == COPIED and clipboard(tab) == text


def check_longest(tab, ship, count):
    words, remark = [f"{number:04} " + "ä🚢 W" * 398 + "..." for number in range(count)], "🚢" * 100
    for text in words:
        write(ship, caution("towing", text, observed="2020-01-01", icebreaker=remark, conditions=remark))
    start = time.monotonic()
    text = open_text(tab, ship)
    print(f"a briefing and its text of {count} cautions: {time.monotonic() - start:.1f} s")
    longest = [f"Towing: {it} (2020-01-01; Fleet editor; {remark}; {remark})" for it in words]
    assert text.split("\n")[1:] == LINES[:1] + longest + LINES[1:] + [LAST]
    assert clipboard(tab) != text
    copy_by_hand(tab)
    assert clipboard(tab) == text
    fill_clipboard(tab)
    assert press_copy(tab, "success") == COPIED and clipboard(tab) == text


def check(tab):
    ship = add_ship("Kaisla")
    write(ship, caution("steering", "Jää <b>\r\n\n&\u00a0wind\u200b.", observed="2020-02-20"))
    write(ship, caution("towing", "Her bulb fouls our stern.", observed="2020-02-10",
                        icebreaker="Polaris", conditions="Ridged ice"))
    tab.sign_in()
    tab.send("Emulation.setFocusEmulationEnabled", enabled=True)
    check_refusals(tab, ship)
    check_longest(tab, ship, 300)


with server_and_tab() as tab:
    check(tab)
