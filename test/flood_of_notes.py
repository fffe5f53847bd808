#!/usr/bin/env python3
"""Has one officer write the longest notes on one ship as fast as the built server takes them, and
checks that every screen still answers. Nobody else could withdraw them, so once the officer has
left, the editor retires them all."""
from built_server import (
    become_an_officer, call, dismiss_the_officer, imo, make_convoy, post, retire, signed_in_server)

LONGEST = {"topic": "towing", "observed": "2020-02-01", "text": "🚢" * 2000,
           "icebreaker": "🚢" * 100, "conditions": "🚢" * 100, "is_caution": True}


def check_convoys(lender, group, per_day):
    """The flood goes on for five more days. Twelve ships borrow it all, and are in 300 convoys."""
    for _ in range(5 * per_day):
        call("notes/write", ship_id=lender, observation=LONGEST)
    ships = [call("ships/add", particulars={"name": "🚢" * 60, "imo": imo(number)}) for number in range(12)]
    for ship in ships:
        call("groups/add_ship", id=group, ship_id=ship)
    convoys = [make_convoy("🚢" * 60, ships) for _ in range(300)]
    assert [convoy["id"] for convoy in call("convoys/list")] == convoys[::-1]
    cautions = call("convoy_briefings/of_convoy", id=convoys[0])["sections"][0]["cautions"]
    assert [(it["note"]["ship_id"], len(it["uses"])) for it in cautions] == [(lender, 12)] * 5 * per_day


def check():
    tern = call("ships/add", particulars={"name": "Tern", "imo": "9074729"})
    skua = call("ships/add", particulars={"name": "Skua", "imo": "9176187"})
    group = call("groups/create", design={"name": "Bird class"})
    for ship in [tern, skua]:
        call("groups/add_ship", id=group, ship_id=ship)

    become_an_officer()
    written = 0
    while written < 15_000 and post("notes/write", ship_id=tern, observation=LONGEST)[0].status == 200:
        written += 1
    assert written > 0

    dismiss_the_officer()
    for rows in [call("register/search", query={})["rows"], call("register/of_group", id=group)]:
        assert [row["coverage"][0]["notes"] for row in rows] == [written, written]
    assert len(call("briefings/of_ship", id=skua)["sections"][0]["borrowed"]) == written
    assert len(call("logbook/latest", only_mine=False, before=None)["items"]) == 20

    for note in call("briefings/of_ship", id=tern)["sections"][0]["own"]:
        retire(tern, note["id"], LONGEST, "🚢" * 200)
    assert len(call("briefings/of_ship", id=tern)["sections"][0]["history"]) == written
    assert call("briefings/of_ship", id=skua)["sections"][0]["borrowed"] == []
    check_convoys(tern, group, written)


with signed_in_server():
    check()
