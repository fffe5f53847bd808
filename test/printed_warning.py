#!/usr/bin/env python3
"""Prints a ship's and a convoy's briefing from night colors in Chromium while the link is down, and
checks that the first sheet begins with the warning. Scenes try the outages, but can't see sheets."""
from browser_tab import INK, SITE, contrast_on_white, server_and_tab
from printing import A4
from records import add_ship, make_convoy, observation, write

WARNING = "Warning: this couldn't be brought up to date, and may lack newer cautions.".replace(" ", "")


def set_offline(tab, is_offline):
    tab.send("Network.emulateNetworkConditions", offline=is_offline, latency=0,
             downloadThroughput=-1, uploadThroughput=-1)


def check(tab, ship, address):
    tab.visit_at_night(SITE + address)
    set_offline(tab, True)
    write(ship, observation("ice", "Sticks."))
    tab.wait_for(".printed-warning")
    tab.click("#notices button")
    tab.set_media("print", "light")
    assert contrast_on_white(tab.evaluate(f"({INK})(document.querySelector('.printed-warning'))")) >= 4.5
    printed = tab.print_sheets(A4)
    assert printed[0].startswith(WARNING + "Tern"), printed

    set_offline(tab, False)
    tab.wait_for("main:not(:has(.printed-warning))")
    printed = tab.print_sheets(A4)
    assert printed[0].startswith("Tern") and WARNING not in "".join(printed), printed
    tab.set_media("screen", "light")


with server_and_tab() as tab:
    tern = add_ship("Tern")
    tab.send("Network.enable")
    tab.start_at_night()
    check(tab, tern, f"/ships/{tern}")
    check(tab, tern, f"/convoys/{make_convoy('Tern alone', [tern])}")
