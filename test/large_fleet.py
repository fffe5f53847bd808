#!/usr/bin/env python3
"""Fills the built server with many winters' notes, and checks every ship's coverage against a
plain model of the rules, and convoys' briefings against their ships' own. It also prints
how long each screen's query takes, and checks that a much-noted ship doesn't slow the latest notes
more than it has to."""
import random
import time
import timeit
from collections import defaultdict
from concurrent.futures import ThreadPoolExecutor

from built_server import become_an_officer, call, dismiss_the_officer, signed_in_server
from records import caution, imo, make_convoy, observation, retire, sister_group

SHIPS, NOTES, REFITS, RETIRED = 1500, 10_000, 600, 300
GROUP_SIZES = [100] + [8] * 120
TOPICS = ["towing", "engine", "deck", "steering", "ice", "bridge"]
rng = random.Random(1)


def call_each(name, arguments):
    with ThreadPoolExecutor(8) as pool:
        return list(pool.map(lambda each: call(name, **each), arguments))


def some_day():
    """There are few days to choose from, so that notes often tie with refits."""
    return f"{rng.randint(2015, 2024)}-02-01"


def add_ships():
    """Returns each ship's sisters, by id, and the id of the largest group."""
    ships = call_each("ships/add", [
        {"particulars": {"name": f"Ship {number}", "imo": imo(number)}} for number in range(SHIPS)])
    sisters, groups = {ship: [] for ship in ships}, []
    for size in GROUP_SIZES:
        members, ships = ships[:size], ships[size:]
        groups.append(sister_group(members))
        for ship in members:
            sisters[ship] = [other for other in members if other != ship]
    return sisters, groups[0]


def add_records(ships):
    """Returns each note's day and whether it's a caution, and each refit's day, by ship and topic."""
    noted, refitted, notes, refits = defaultdict(list), defaultdict(list), [], []
    for number in range(NOTES):
        ship, topic, day = rng.choice(ships), rng.choice(TOPICS), some_day()
        is_caution = number % 3 == 0
        noted[ship, topic].append((day, is_caution))
        text = "ä" * (2000 if number % 100 == 0 else 100)
        seen = observation(topic, text, observed=day, is_caution=is_caution)
        notes.append({"ship_id": ship, "observation": seen})
    for _ in range(REFITS):
        ship, topics, day = rng.choice(ships), rng.sample(TOPICS, 2), some_day()
        for topic in topics:
            refitted[ship, topic].append(day)
        refits.append({"ship_id": ship, "work": {"finished": day, "topics": topics, "summary": "Work"}})
    call_each("notes/write", notes)
    call_each("refits/record", refits)
    return noted, refitted


def add_retired_cautions(ships):
    """The model isn't told of these, since they mustn't change any count."""
    become_an_officer()
    notes = [
        {"ship_id": rng.choice(ships), "observation": caution(rng.choice(TOPICS), "Wrong", observed=some_day())}
        for _ in range(RETIRED)]
    ids = call_each("notes/write", notes)
    dismiss_the_officer()
    for note, id in zip(notes, ids):
        retire(note["ship_id"], id, note["observation"], "Another ship")


def expected(ship, topic, sisters, noted, refitted):
    own = [day for day, _ in noted[ship, topic] if all(day > done for done in refitted[ship, topic])]
    if own:
        return "own", len(own)
    if refitted[ship, topic]:
        return "refitted", 0
    lent = sum(len(noted[other, topic]) for other in sisters[ship] if not refitted[other, topic])
    return ("borrowed" if lent else "nothing"), lent


def expected_hidden(ship, topic, sisters, noted, refitted):
    """The cautions that she would borrow if she had no notes of her own."""
    if refitted[ship, topic] or not noted[ship, topic]:
        return 0
    lenders = [other for other in sisters[ship] if not refitted[other, topic]]
    return sum(is_caution for other in lenders for _, is_caution in noted[other, topic])


def check_convoy(ships):
    """Copies the cautions out of each ship's briefing, as an officer had to."""
    convoy = call("convoy_briefings/of_convoy", id=make_convoy("Southbound", ships))
    briefings = [call("briefings/of_ship", id=ship) for ship in ships]
    assert [row["coverage"] for row in convoy["rows"]] == [own["coverage"] for own in briefings]
    for at, section in enumerate(convoy["sections"]):
        notes, uses, silent, hiding = {}, defaultdict(list), [], []
        for place, own in enumerate((briefing["sections"][at] for briefing in briefings), 1):
            for source in ["own", "borrowed"]:
                for note in own[source]:
                    if note["observation"]["is_caution"]:
                        notes[note["id"]] = note
                        uses[note["id"]].append((place, source == "own"))
            if not own["own"] and not own["borrowed"]:
                silent.append(place)
            if own["hidden"]:
                hiding.append((place, sum(sister["count"] for sister in own["hidden"])))

        as_written = [notes[id] for id in sorted(notes)]
        in_order = sorted(as_written, key=lambda note: note["observation"]["observed"], reverse=True)
        assert [it["note"] for it in section["cautions"]] == in_order
        for it in section["cautions"]:
            found = [(use["ship"]["place"], use["is_own"]) for use in it["uses"]]
            assert found == uses[it["note"]["id"]], it
        assert [ship["place"] for ship in section["silent"]] == silent
        assert [(it["ship"]["place"], it["count"]) for it in section["hiding"]] == hiding


def timed(name, **arguments):
    start = time.monotonic()
    result = call(name, **arguments)
    print(f"{name}: {1000 * (time.monotonic() - start):.0f} ms")
    return result


def best_time(name, **arguments):
    return min(timeit.repeat(lambda: call(name, **arguments), number=1, repeat=5))


def check_regular_visitor(ship, group):
    """The group's table reads her notes for each of 100 rows, and the latest notes for each of 20.
    Comparing the two holds on any machine, as a limit in seconds wouldn't."""
    seen = observation("towing", "a" * 2000, observed="2025-02-01")
    call_each("notes/write", [{"ship_id": ship, "observation": seen}] * 1000)
    table = best_time("register/of_group", id=group)
    latest = best_time("logbook/latest", only_mine=False, before=None)
    assert latest < table, (latest, table)


def check():
    sisters, largest_group = add_ships()
    noted, refitted = add_records(list(sisters))
    add_retired_cautions(list(sisters))
    rows = []
    for page in range(1, SHIPS // 100 + 1):
        rows += call("register/search", query={"page": page, "page_size": 100})["rows"]
    assert sorted(row["ship"]["id"] for row in rows) == sorted(sisters)
    for row in rows + timed("register/of_group", id=largest_group):
        found = [(covered["source"], covered["notes"]) for covered in row["coverage"]]
        ship = row["ship"]["id"]
        assert found == [expected(ship, topic, sisters, noted, refitted) for topic in TOPICS], row
        hidden = [covered["hidden_cautions"] for covered in row["coverage"]]
        assert hidden == [expected_hidden(ship, topic, sisters, noted, refitted) for topic in TOPICS], row

    # The first 100 ships are one group, and the next are in groups of 8.
    for fleet in [list(sisters)[:100], list(sisters)[95:125], list(sisters)]:
        for size in range(1, 13):
            check_convoy(rng.sample(fleet, size))

    timed("convoy_briefings/of_convoy", id=make_convoy("Sisters", list(sisters)[:12]))
    timed("convoys/list")
    timed("register/search", query={})
    timed("briefings/of_ship", id=next(iter(sisters)))
    timed("logbook/latest", only_mine=False, before=None)
    timed("groups/list")
    lender = next(ship for ship in sisters if len(sisters[ship]) == 99 and not refitted[ship, "towing"])
    check_regular_visitor(lender, largest_group)


with signed_in_server():
    check()
