#!/usr/bin/env python3
"""Has one officer write the longest notes on one ship as fast as the built server takes them, and
checks that every screen still answers. Nobody else could withdraw them, so once the officer has
left, the editor retires them all."""
from built_server import become_an_officer, call, dismiss_the_officer, post, signed_in_server
from records import add_ship, add_to_group, caution, make_convoy, retire, sister_group, write

LONGEST = caution("towing", "🚢" * 2000, icebreaker="🚢" * 100, conditions="🚢" * 100)


def check_convoys(lender, group, per_day):
    """The flood goes on for five more days. Twelve ships borrow it all, and are in 300 convoys."""
    for _ in range(5 * per_day):
        write(lender, LONGEST)
    ships = [add_ship("🚢" * 60) for _ in range(12)]
    add_to_group(group, ships)
    convoys = [make_convoy("🚢" * 60, ships) for _ in range(300)]
    assert [convoy["id"] for convoy in call("convoys/list")] == convoys[::-1]
    cautions = call("convoy_briefings/of_convoy", id=convoys[0])["sections"][0]["cautions"]
    assert [(it["note"]["ship_id"], len(it["uses"])) for it in cautions] == [(lender, 12)] * 5 * per_day


def check():
    tern, skua = add_ship("Tern"), add_ship("Skua")
    group = sister_group([tern, skua])

    become_an_officer()
    written = 0
    while written < 15_000 and post("notes/write", ship_id=tern, observation=LONGEST)[0].status == 200:
        written += 1
    assert written > 0

    dismiss_the_officer()
    for rows in [call("register/search", query={})["rows"], call("register/of_group", id=group)]:
        assert [row["coverage"][0]["notes"] for row in rows] == [written, written]
    assert len(call("briefings/of_ship", id=skua)["sections"][0]["borrowed"]) == written
    assert len(call("logbook/latest", only_mine=False, before=None)["items"]) == 20

    for note in call("briefings/of_ship", id=tern)["sections"][0]["own"]:
        retire(tern, note["id"], LONGEST, "🚢" * 200)
    assert len(call("briefings/of_ship", id=tern)["sections"][0]["history"]) == written
    assert call("briefings/of_ship", id=skua)["sections"][0]["borrowed"] == []
    check_convoys(tern, group, written)


with signed_in_server():
    check()
