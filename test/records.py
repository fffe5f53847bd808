"""Makes ships, groups, notes, refits and convoys on the built server."""
import itertools

from built_server import call

# These count on from above any number that a script chooses.
numbers = itertools.count(10_000)


def imo(number):
    digits = str(900_000 + number)
    return digits + str(sum(int(digit) * (7 - at) for at, digit in enumerate(digits)) % 10)


def add_ship(name, **particulars):
    return call("ships/add", particulars={"name": name, "imo": imo(next(numbers))} | particulars)


def add_to_group(group, ships):
    for ship in ships:
        call("groups/add_ship", id=group, ship_id=ship)


def sister_group(ships):
    group = call("groups/create", design={"name": f"Class {next(numbers)}"})
    add_to_group(group, ships)
    return group


def observation(topic, text, **rest):
    return {"topic": topic, "observed": "2020-02-01", "text": text} | rest


def caution(topic, text, **rest):
    return observation(topic, text, is_caution=True, **rest)


def write(ship, seen):
    return call("notes/write", ship_id=ship, observation=seen)


def retire(ship, note, seen, reason):
    call("retirements/retire", ship_id=ship, id=note, seen=seen, reason=reason)


def record_refit(ship, topics, finished="2021-06-01"):
    """By default it's after an `observation`, which then becomes history."""
    return call("refits/record", ship_id=ship, work={"finished": finished, "topics": topics, "summary": "Work"})


def make_convoy(name, ships):
    return call("convoys/make", plan={"name": name, "order": [{"ship_id": ship} for ship in ships]})
