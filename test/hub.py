#!/usr/bin/env python3
"""Plans a day at a large hub with too few chutes, and checks the printed plan minute by minute.

The checks are written from SPEC.md and NOTES.md, and see only the program's input and output.
"""
import json
import os
import random
import subprocess
from collections import Counter, defaultdict

FLIGHTS, CHUTES, STORE = 1500, 340, 3000
ARRIVAL_CURVE = [0.03, 0.05, 0.1, 0.17, 0.22, 0.2, 0.13, 0.07, 0.03]


def clock(minute):
    day, rest = divmod(minute, 1440)
    return "%02d:%02d" % divmod(rest, 60) + ("%+d" % day if day else "")


def minute_of(text):
    return int(text[:2]) * 60 + int(text[3:5]) + 1440 * int(text[5:] or 0)


def hours(flight):
    return range(minute_of(flight["opens"]), minute_of(flight["closes"]))


def make_flight(rng, number):
    closes = int(rng.gauss(450, 50)) if rng.random() < 0.3 else rng.randint(360, 1470)
    length, total = (180, rng.randint(200, 350)) if rng.random() < 0.15 else (120, rng.randint(40, 140))
    shares = {"local": 0.7, "transfer": rng.choice([0, 0.2, 0.3]), "priority": rng.choice([0, 0.08])}
    bags = [
        {"at": clock(closes - length - 30 + step * length // 8), "category": category,
         "count": round(total * share * part)}
        for category, share in shares.items() for step, part in enumerate(ARRIVAL_CURVE)
    ]
    airline = "A%d" % rng.choices(range(25), [1 / (rank + 1) for rank in range(25)])[0]
    return {"id": f"{airline}-{number}", "airline": airline, "opens": clock(closes - length),
            "closes": clock(closes), "bags": bags}


def make_chute(rng, number):
    owner = "A0" if number < 80 else "A1" if number < 120 else "A7" if number < 140 else None
    return {"id": str(number), "row": str(number // 20), "max_bags": rng.choice([90, 120, 160]),
            "max_flights": rng.choice([1, 1, 2]), "leased_to": owner}


rng = random.Random(1)
chutes = [make_chute(rng, number) for number in range(CHUTES)]
flights = [make_flight(rng, number) for number in range(FLIGHTS)]
airport = json.dumps({"early_store": STORE, "chutes": chutes, "flights": flights})
run = subprocess.run([os.environ["PROGRAM"], "--json"], input=airport, text=True, capture_output=True)
assert (run.returncode, run.stderr) == (1, ""), (run.returncode, run.stderr)
plan = json.loads(run.stdout)

listed = [one["flight"] for one in plan["flights"] + plan["uncovered"]]
assert sorted(listed) == sorted(flight["id"] for flight in flights)

covered = {one["flight"]: one for one in plan["flights"]}
users = defaultdict(list)  # (chute, minute) -> (airline, bags) for each flight that's on it
stored, delayed, short_of_room = Counter(), set(), set()
for flight in flights:
    airline, usual, given = flight["airline"], hours(flight), covered.get(flight["id"])
    opens = hours(given).start if given else usual.start
    delayed.update(range(usual.start, opens))
    for bags in flight["bags"]:
        for minute in range(minute_of(bags["at"]), opens):
            stored[minute] += bags["count"]

    numbers = [int(used["chute"]) for used in given["chutes"]] if given else []
    if (not given or opens > usual.start or given["may_merge"]
            or any(chutes[number]["leased_to"] != airline for number in numbers)):
        short_of_room.update((airline, minute) for minute in usual)
    if not given:
        continue

    assert given["closes"] == flight["closes"] and 0 <= opens - usual.start <= len(usual) // 2
    assert given["delay_minutes"] == opens - usual.start
    assert numbers == list(range(numbers[0], numbers[-1] + 1))
    assert chutes[numbers[0]]["row"] == chutes[numbers[-1]]["row"]
    for category in ("local", "transfer", "priority"):
        expected = sum(bags["count"] for bags in flight["bags"] if bags["category"] == category)
        assert sum(used["bags"][category] for used in given["chutes"]) == expected
    for number, used in zip(numbers, given["chutes"]):
        present = {category for category, count in used["bags"].items() if count}
        assert len(present) == 1 or present <= set(given["may_merge"])
        owner = chutes[number]["leased_to"]
        assert used.get("lent_by") == (None if owner == airline else owner)
        for minute in hours(given):
            users[number, minute].append((airline, sum(used["bags"].values())))

loan_minutes = 0
for (number, minute), present in users.items():
    chute, airlines = chutes[number], {airline for airline, _ in present}
    assert len(present) <= chute["max_flights"] and sum(bags for _, bags in present) <= chute["max_bags"]
    owner = chute["leased_to"]
    if owner and airlines != {owner}:
        loan_minutes += 1
        assert owner not in airlines and (owner, minute) not in short_of_room

assert all(stored[minute] <= STORE for minute in delayed)
assert plan["store"]["peak"] == max(stored.values())

# The day is only a good test if it takes every kind of compromise, and most flights are covered.
print(len(plan["uncovered"]), "uncovered,", loan_minutes, "minutes of loans,", plan["store"])
assert delayed and loan_minutes and any(one["may_merge"] for one in plan["flights"])
assert len(plan["uncovered"]) <= FLIGHTS * 0.05
