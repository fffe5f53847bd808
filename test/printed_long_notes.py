#!/usr/bin/env python3
"""Prints briefings that have the tallest notes there can be, in Chromium. Each has to be done within
10 seconds, with all of a note's words, and its label on every sheet that has some."""
import itertools

from browser_tab import SITE, open_tab, skip_without_chromium
from built_server import call, imo, make_convoy, signed_in_server

PAPERS = {
    "A4": {"paperWidth": 8.27, "paperHeight": 11.69},
    "A4 landscape": {"paperWidth": 8.27, "paperHeight": 11.69, "landscape": True},
    "A5 landscape": {"paperWidth": 5.83, "paperHeight": 8.27, "landscape": True},
}
BORROWED = "Borrowed from her sister Bothnia Skua"
OBSERVED = "Observed on Bothnia Skua"
numbers = itertools.count()


def add_sisters():
    group = call("groups/create", design={"name": f"Class {next(numbers)}"})
    ships = [call("ships/add", particulars={"name": name, "imo": imo(next(numbers))})
             for name in ["Bothnia Tern", "Bothnia Skua", "Nordic Gull"]]
    for ship in ships:
        call("groups/add_ship", id=group, ship_id=ship)
    return ships


def write(ship, text, topic="bridge"):
    call("notes/write", ship_id=ship,
         observation={"topic": topic, "observed": "2020-02-01", "text": text, "is_caution": True})


def check_prints(tab, address, label, counts):
    """`counts` says how often each of the note's words should be there."""
    tab.visit_at_night(SITE + address)
    for name, paper in PAPERS.items():
        print(name, label, counts, flush=True)
        printed = tab.print_sheets(patience=10, **paper)
        for word, count in counts.items():
            assert sum(sheet.count(word) for sheet in printed) == count, word
        for number, sheet in enumerate(printed, 1):
            if any(word in sheet for word in counts):
                assert label.replace(" ", "") in sheet, f"sheet {number} has no label"


def check_lent(tab, text, counts):
    tern, skua, gull = add_sisters()
    write(skua, text)
    check_prints(tab, f"/ships/{tern}", BORROWED, counts)
    check_prints(tab, f"/convoys/{make_convoy('South', [tern, gull])}", OBSERVED, counts)


skip_without_chromium()
with signed_in_server(), open_tab() as tab:
    tab.sign_in()
    tab.send("Page.navigate", url=SITE)
    tab.choose_night_colors()
    check_lent(tab, "Stern light is dim." + "\n" * 1900 + "Keep clear.", {"Sternlightisdim.": 1, "Keepclear.": 1})
    check_lent(tab, "\n".join("x" * 1000), {"x": 1000})
