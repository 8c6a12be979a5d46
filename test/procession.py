#!/usr/bin/env python3
"""Draws up processions with the built program, $PROGRAM, and compares all that it prints with a
plain model's. The tickets and limits are drawn at random, and the tickets are given in two orders."""
import csv
import itertools
import json
import random
import sys

sys.dont_write_bytecode = True
import crowded
import model
from program import invented, run, write

REASONS = [
    "children hold no posts", "walks with a child", "too few years", "full, the last place",
    "not on the roll", "no guardian is named", "the guardian isn't on the roll",
    "the guardian is a child too", "the guardian has no ticket", "the procession is full",
    "a child comes in after the guardian",
]


def house_rules(duplicates, family_walks_at, section_size, places):
    return {
        "roll_day": {"month": 3, "day": 1},
        "lapse": {"keep_within_months": 6, "restart_after_months": 120},
        "resignation": {"keep_within_months": 0, "restart_after_months": 12},
        "duplicates": duplicates,
        "children": {"under_age": 14, "family_walks_at": family_walks_at},
        "section_size": section_size,
        "posts": [
            {"name": "Guiding cross", "places": 1, "years": 30},
            {"name": "Banner", "places": places, "years": 4},
            {"name": "Guión", "places": 3, "years": 9},
            {"name": "Lantern", "places": 5 * places, "years": 0},
        ],
    }


def draw_tickets(rng, year, rows, rules, share):
    """Returns (record, asks) for this share of the members, each under any one of their records."""
    records = [row["record"] for row in rows if row["event"] == "admitted"]
    rng.shuffle(records)
    holder_of = model.holders_on(model.last_roll_day(year, rules), rows, rules)
    one_each = {holder_of[record]: record for record in records}.values()
    names = [post["name"] for post in rules["posts"]]
    return [(record, rng.sample(names, rng.randint(0, 4))) for record in one_each if rng.random() < share]


def check(rng, register, rules, year, share):
    """Returns the procession with no limit, and then one with a limit that leaves somebody out."""
    write("register", register)
    write("rules", json.dumps(rules))
    rows = list(csv.DictReader(register.splitlines()))
    tickets = draw_tickets(rng, year, rows, rules, share)
    unlimited = check_limit(year, rows, rules, tickets, None)
    limit = rng.randrange(1, unlimited.count("  No. "))
    limited = check_limit(year, rows, rules, tickets, limit)
    assert limited.count("  No. ") == limit
    return [unlimited, limited]


def check_limit(year, rows, rules, tickets, limit):
    expected = model.procession(year, rows, rules, tickets, limit)
    options = ["--year", year] + (["--limit", limit] if limit else [])
    for order in (tickets, tickets[::-1]):
        write("tickets", "record,asks\n" + "".join(f"{record},{'; '.join(asks)}\n" for record, asks in order))
        printed = run("procession", "register", "rules", "tickets", *options)
        for line, due in itertools.zip_longest(printed.split("\n"), expected.split("\n")):
            assert line == due, f"{options}, with {rules}: {line!r} should be {due!r}"
    assert expected.count(", record ") == len(tickets)
    return expected


rng, seen = random.Random(1), ""
choices = itertools.product(["join", "one_record"], ["guardian", "most_junior"], [2, 40])
for seed, choice in enumerate(choices, start=1):
    rules = house_rules(*choice, places=2 * seed)
    for register, years in [(invented(seed, 30), [1975, 2026]), (crowded.register(seed, rules), [1994, 2000])]:
        for year, share in itertools.product(years, [0.4, 0.9]):
            seen += "".join(check(rng, register, rules, year, share))

for seed, (month, day) in enumerate([(3, 14), (3, 15), (4, 1), (12, 31)], start=1):
    rules = house_rules("join", "guardian", 40, places=4) | {"roll_day": {"month": month, "day": day}}
    check(rng, invented(seed, 30), rules, 1975, 0.9)

for reason in REASONS:
    assert reason in seen, f"nobody was told {reason!r}, so this checks too little"

largest, _ = check(rng, invented(1, 500), house_rules("join", "most_junior", 1200, places=1100), 2026, 1)
assert largest.count("  No. ") > 17_000 and "Banner: 1,100 of 1,100" in largest
