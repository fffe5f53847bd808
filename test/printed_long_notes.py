#!/usr/bin/env python3
"""Prints briefings that have the tallest notes there can be, in Chromium. Each has to be done within
10 seconds, with all of a note's words, and its label on every sheet that has some."""
import random

from browser_tab import SITE, server_and_tab
from printing import A4, A5, check_labeled
from records import add_ship, caution, make_convoy, record_refit, sister_group, write

PAPERS = {
    "A4": A4,
    "A4 landscape": A4 | {"landscape": True},
    "A5 landscape": A5 | {"landscape": True},
    "A4 landscape at 200%": A4 | {"landscape": True, "scale": 2},
}
BORROWED = "Borrowed from her sister Bothnia Skua"
OBSERVED = "Observed on Bothnia Skua"
HISTORY = "History only, from before a refit"


def add_sisters():
    ships = [add_ship(name) for name in ["Bothnia Tern", "Bothnia Skua", "Nordic Gull"]]
    sister_group(ships)
    return ships


def check_on_each_paper(tab, address, notes):
    """The `notes` are as `check_labeled` takes them."""
    tab.visit_at_night(SITE + address)
    tab.unfold_history()
    for name, paper in PAPERS.items():
        print(name, notes, flush=True)
        check_labeled(tab.print_sheets(paper, patience=10), notes)


def check_lent(tab, text, counts):
    tern, skua, gull = add_sisters()
    write(skua, caution("bridge", text))
    check_on_each_paper(tab, f"/ships/{tern}", [(BORROWED, counts)])
    check_on_each_paper(tab, f"/convoys/{make_convoy('South', [tern, gull])}", [(OBSERVED, counts)])


def drawn_text(draw, letter):
    """Lines, blank lines and wide signs all make a note tall. `letter` tells it from the others."""
    lines = draw.choice([1, 30, 99, 100, 101, 400, 1000, draw.randint(1, 1000)])
    line_break = draw.choice(["\n"] * 4 + ["\n\n", "\r\n", "\r", "\u2028", "\f"])
    line = draw.choice([letter, letter + "\u2031" * 2000, letter + " \u2031" * 1000])
    width = max(1, 2000 // lines - len(line_break))
    return line_break.join([line[:width]] * lines)[:2000]


def check_drawn(tab, draw):
    """Tern gets notes of her own, borrowed ones and history, a few to a topic."""
    tern, skua, gull = add_sisters()
    record_refit(tern, ["engine"])
    kinds = [(skua, "towing", BORROWED), (skua, "bridge", BORROWED), (tern, "engine", HISTORY), (tern, "deck", "")]
    in_briefing, in_convoy = [], []
    for letter in "БГДЖЗЛ"[:draw.randint(1, 6)]:
        (ship, topic, label), text = draw.choice(kinds), drawn_text(draw, letter)
        write(ship, caution(topic, text))
        counts = {letter: text.count(letter)}
        in_briefing.append((label, counts))
        if label != HISTORY:
            in_convoy.append((OBSERVED if ship == skua else "Observed on Bothnia Tern", counts))
    check_on_each_paper(tab, f"/ships/{tern}", in_briefing)
    check_on_each_paper(tab, f"/convoys/{make_convoy('South', [tern, gull])}", in_convoy)


def check_latest_notes(tab):
    """A note that's history has a label there too."""
    tern, _, _ = add_sisters()
    record_refit(tern, ["engine"])
    for letter in "ЦЧШ":
        write(tern, caution("engine", "\n".join([letter + "\u2031" * 18] * 100)))
    check_on_each_paper(tab, "/notes", [(HISTORY, {letter: 100}) for letter in "ЦЧШ"])


def check_line_breaks(tab):
    """Only a note of more than 100 lines loses them, and only on paper."""
    tern, _, _ = add_sisters()
    for topic, lines in [("towing", 100), ("bridge", 101)]:
        write(tern, caution(topic, "\n".join(["Line."] * lines)))
    tab.visit_at_night(f"{SITE}/ships/{tern}")
    read = "[...document.querySelectorAll('.note-text')].map(it => it.innerText.split('\\n').length)"
    tab.set_media("screen", "light")
    assert tab.evaluate(read) == [100, 101]
    tab.set_media("print", "light")
    assert tab.evaluate(read) == [100, 1]


with server_and_tab() as tab:
    tab.start_at_night()
    check_latest_notes(tab)
    check_lent(tab, "Stern light is dim." + "\n" * 1900 + "Keep clear.", {"Sternlightisdim.": 1, "Keepclear.": 1})
    check_lent(tab, "\n".join("x" * 1000), {"x": 1000})
    for seed in range(8):
        check_drawn(tab, random.Random(seed))
    check_line_breaks(tab)
