#!/usr/bin/env python3
"""Prints convoys' briefings from night colors in Chromium. It checks the ink, that the sample
fleet's fits on two sheets of A4, and that a caution's whole label is on every sheet that has some of
it, even with 12 of the longest names."""
from browser_tab import INK, SITE, check_is_dark, contrast_on_white, server_and_tab
from printing import A4, check_labeled
from records import add_ship, caution, imo, make_convoy, observation, record_refit, sister_group, write

READ_INKS = """[...document.querySelectorAll(
  'h1, h2, td a, td small, .caption > *, .left-out, .gap, .silent, .silent a, .observed, .use, .note-text'
)].map(element => [element.textContent, (%s)(element)])""" % INK


def add_ships(names, first_number, **particulars):
    return [add_ship(name, imo=imo(number), **particulars) for number, name in enumerate(names, first_number)]


def add_kemi_southbound():
    """Its ships use the same cautions, and have the same gaps, as those of src/sample_fleet.tests."""
    sisters = add_ships(["Bothnia Tern", "Bothnia Skua", "Nordic Gull"], 0, ice_class="ia", beam="14.0")
    sister_group(sisters)
    tern, skua, gull = sisters
    record_refit(tern, ["engine", "deck"], finished="2019-06-01")
    record_refit(gull, ["towing", "ice"], finished="2019-06-01")
    for ship, topic, text in [
        (skua, "towing", "In ballast, the bulb rides up on our stern fender."),
        (skua, "engine", "Slow to go astern. Keep five cables in convoy."),
        (tern, "steering", "Sheers to port when she meets the channel's edge."),
    ]:
        write(ship, caution(topic, text, icebreaker="Polaris"))
    for ship, topic in [(gull, "towing"), (tern, "engine"), (skua, "deck"), (gull, "ice")]:
        write(ship, observation(topic, "Plain."))
    return make_convoy("Kemi southbound", sisters + add_ships(["Kaisla"], 3))


def print_convoy(tab, convoy):
    """Returns the text of each sheet, without spaces."""
    tab.set_media("screen", "light")
    tab.visit_at_night(f"{SITE}/convoys/{convoy}")
    tab.wait_for(".use")
    check_is_dark(tab)
    tab.set_media("print", "light")
    for text, ink in tab.evaluate(READ_INKS):
        assert contrast_on_white(ink) >= 4.5, (text, ink)
    return tab.print_sheets(A4)


def check_kemi_southbound(tab):
    printed = print_convoy(tab, add_kemi_southbound())
    assert len(printed) <= 2, len(printed)
    for words, count in [
        ("Kemi southbound", 1),
        (f"1. Bothnia Tern IMO {imo(0)} IA 14.0 m", 1),
        (f"4. Kaisla IMO {imo(3)} Not known Not known", 1),
        ("Towing 1 borrowed Caution", 1),
        ("None since refit", 1),
        ("Plain notes and history are left out", 1),
        (f"Observed on Bothnia Skua, IMO {imo(1)}. 1. Bothnia Tern: borrowed 2. Bothnia Skua: her own", 1),
        (f"Observed on Bothnia Skua, IMO {imo(1)}. 2. Bothnia Skua: her own 3. Nordic Gull: borrowed", 1),
        (f"Observed on Bothnia Tern, IMO {imo(0)}. 1. Bothnia Tern: her own 2. Bothnia Skua: borrowed", 1),
        ("Caution: In ballast", 1),
        ("Caution: Slow to go astern", 1),
        ("Caution: Sheers to port", 1),
        ("No notes are in use for 4. Kaisla", 3),
        ("No notes are in use for 1. Bothnia Tern,", 3),
    ]:
        assert "".join(printed).count(words.replace(" ", "")) == count, (words, printed)


def check_long_names(tab, name, ship_count, first_number):
    lender, *ships = add_ships([name] * (ship_count + 1), first_number)
    sister_group([lender] + ships)
    lengths = [1, 20, 35, 100]
    for lines in lengths:
        write(lender, caution("towing", "\n".join([f"Lent{lines}."] * lines), icebreaker="Polaris"))
    printed = print_convoy(tab, make_convoy(name, ships))
    uses = "".join(f" {at + 1}. {name}: borrowed" for at in range(ship_count))
    label = f"Observed on {name}, IMO {imo(first_number)}.{uses}"
    check_labeled(printed, [(label, {f"Lent{lines}.": lines}) for lines in lengths])
    assert "".join(printed).count("BridgeandlightsNonotes") >= ship_count, "the table's last marks are cut off"


with server_and_tab() as tab:
    tab.start_at_night()
    check_kemi_southbound(tab)
    check_long_names(tab, "W" * 60, ship_count=12, first_number=100)
    # This is about the tallest label that isn't printed smaller.
    check_long_names(tab, "W" * 20, ship_count=10, first_number=200)
