#!/usr/bin/env python3
"""Opens a briefing in Chromium with its print styles, and checks that each label and count of hidden
cautions would be dark enough on white paper, and that a label is on every sheet that has some of its
note. The page's tests check their words, but can't see colors or sheets."""
from browser_tab import INK, SITE, check_is_dark, contrast_on_white, server_and_tab
from built_server import become_an_officer, dismiss_the_officer
from printing import A4, LETTER, check_labeled
from records import add_ship, caution, observation, record_refit, retire, sister_group, write

BORROWED = "Borrowed from her sister Skua, IMO 9176187, and not observed on this ship"
HISTORY = "History only, from before a refit"
RETIRED = "History only, retired by Fleet editor on "
LONGEST_REASON = "W" * 200

READ_NOTES = """[...document.querySelectorAll('.note:not(.own)')].map(note => ({
  label: note.querySelector('.note-label').textContent,
  inks: [...note.querySelectorAll('.note-label, .note-label :is(span, a), .note-text')].map(%s),
  break_inside: getComputedStyle(note).breakInside,
}))""" % INK
READ_COUNTS = "[...document.querySelectorAll('.on-sisters, .hidden-cautions :is(span, a)')].map(%s)" % INK


def add_sisters():
    """Returns the id of a ship that has a borrowed note, one from before a refit, a retired one of
    several sheets and a hidden caution, and her sister's."""
    tern, skua = add_ship("Tern"), add_ship("Skua", imo="9176187")
    sister_group([tern, skua])
    write(skua, observation("towing", "Take care."))
    write(tern, observation("engine", "Take care."))
    record_refit(tern, ["engine"])
    for ship in [tern, skua]:
        write(ship, caution("ice", "Sticks."))

    become_an_officer()
    wrong = observation("deck", "\n".join(["Gone."] * 100))
    note = write(tern, wrong)
    dismiss_the_officer()
    retire(tern, note, wrong, LONGEST_REASON)
    return tern, skua


def check_printout(tab, case, scheme="light"):
    tab.unfold_history()
    tab.set_media("print", scheme)
    notes = tab.evaluate(READ_NOTES)
    *labels, retired = [note["label"] for note in notes]
    assert labels == [BORROWED, HISTORY], (case, notes)
    assert retired.startswith(RETIRED) and retired.endswith(LONGEST_REASON), (case, retired)
    for note in notes:
        assert all(contrast_on_white(ink) >= 4.5 for ink in note["inks"]), (case, note)
        assert note["break_inside"] == "avoid", (case, note)
    counts = tab.evaluate(READ_COUNTS)
    assert len(counts) == 3 and all(contrast_on_white(ink) >= 4.5 for ink in counts), (case, counts)
    tab.set_media("screen", scheme)


def check_long_notes(tab, briefing, tern, skua):
    """Adds notes from one line to several sheets long, and prints the briefing to a PDF."""
    # The day stands between these two parts of the retired note's label.
    notes = [(RETIRED, {"Gone.": 100}), (LONGEST_REASON, {"Gone.": 100})]
    lengths = [1, 20, 35, 50, 100]
    for ship, topic, word, label in [(skua, "towing", "Lent", BORROWED), (tern, "engine", "Past", HISTORY)]:
        for lines in lengths:
            write(ship, observation(topic, "\n".join([f"{word}{lines}."] * lines)))
            notes.append((label, {f"{word}{lines}.": lines}))
    tab.visit_at_night(briefing)
    tab.wait_for(f".history .note:nth-of-type({len(lengths) + 1})")
    tab.wait_for(f".borrowed:nth-of-type({len(lengths) + 1})")
    tab.unfold_history()
    tab.set_media("print", "light")
    for paper in [A4, LETTER]:
        check_labeled(tab.print_sheets(paper), notes)


def check(tab):
    tern, skua = add_sisters()
    tab.sign_in()
    briefing = f"{SITE}/ships/{tern}"
    tab.send("Page.navigate", url=briefing)
    tab.wait_for(".history")
    check_printout(tab, "by day")
    check_printout(tab, "on a device that's set to dark", scheme="dark")

    tab.choose_night_colors()
    check_printout(tab, "in night colors")
    check_is_dark(tab)

    tab.visit_at_night(briefing)
    check_printout(tab, "in night colors that were chosen earlier")
    check_is_dark(tab)
    check_long_notes(tab, briefing, tern, skua)


with server_and_tab() as tab:
    check(tab)
