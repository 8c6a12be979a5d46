#!/usr/bin/env python3
"""Runs invented decades through the built program, $PROGRAM, up to the size of Seville's largest
brotherhoods, and crowded registers too. It compares the roll with a model's, and checks each
explanation as a member would."""
import csv
import itertools
import json
import re
import sys

sys.dont_write_bytecode = True
import crowded
import model
from program import invented, run, write


def printed_roll(year):
    roll = []
    for number, line in enumerate(run("roll", "register", "rules", "--year", year).splitlines()[3:], start=1):
        cells = re.split(" {2,}", line.strip())
        assert int(cells[0]) == number, line
        roll.append((cells[1], cells[3], None if cells[4] == "-" else int(cells[4]), "child," in line))
    return roll


def check_explanations(year, roll, section_size):
    # The number of adults and of children in each section and those ahead of it.
    up_to = [[0, 0] for _ in range(len(roll) + 1)]
    for _, _, section, is_child in roll:
        if section:
            up_to[section][is_child] += 1
    up_to = list(itertools.accumulate(up_to, lambda a, b: [a[0] + b[0], a[1] + b[1]]))
    numbers = {place[0]: number for number, place in enumerate(roll, start=1)}

    explanations = run("compare", "register", "rules", "--year", year).split("\n\n")[3:]
    assert len(explanations) > len(roll) // 2, "few places changed, so this checks little"
    old_numbers = dict(numbers)
    for text in explanations:
        record, old_number = re.search(r"record (\d+): number (\d+)", text).groups()
        old_numbers[record] = int(old_number)
        number = numbers[record]
        _, since, section, _ = roll[number - 1]
        assert re.search(f"(You now count|Both rolls count you) from {since}", text), text

        ahead, behind = (count_in(text, f"now {side}: ([\\d,]+)") for side in ("ahead", "behind"))
        assert int(old_number) + ahead - behind == number, text
        by_cause = re.findall(r"(?m)^ +([\d,]+): ", text)
        assert sum(int(count.replace(",", "")) for count in by_cause) == ahead + behind, text

        if section is None:
            assert "so you have no section" in text, text
            continue
        own = [a - b for a, b in zip(up_to[section], up_to[section - 1])]
        told = re.findall(r"takes? the ([\d,]+) adults?(?: and ([\d,]+) child)?", text)
        told = [[int(count.replace(",", "") or 0) for count in counts] for counts in told]
        assert told == ([own] if section == 1 else [up_to[section - 1], own]), text

    # Whoever got no explanation must have had the same number and section on the old roll.
    assert sorted(old_numbers.values()) == list(range(1, len(roll) + 1))
    explained = {re.search(r"record (\d+):", text)[1] for text in explanations}
    for number, (record, _, section, _) in enumerate(roll, start=1):
        assert record in explained or section == (number - 1) // section_size + 1, record


def count_in(text, pattern):
    found = re.search(pattern, text)
    return int(found[1].replace(",", "")) if found else 0


def house_rules(seed, duplicates, family_walks_at, section_size):
    return {
        "roll_day": {"month": 3, "day": 1},
        "lapse": {"keep_within_months": 6 * seed, "restart_after_months": 120 if seed % 2 else None},
        "resignation": {"keep_within_months": 0, "restart_after_months": 12 * seed},
        "duplicates": duplicates,
        "children": {"under_age": 14, "family_walks_at": family_walks_at},
        "section_size": section_size,
    }


def check(register, rules, years):
    write("register", register)
    write("rules", json.dumps(rules))
    rows = list(csv.DictReader(register.splitlines()))
    for year in years:
        roll = printed_roll(year)
        assert roll == model.roll(year, rows, rules), f"the rolls of {year} differ, with {rules}"
        check_explanations(year, roll, rules["section_size"])
    return len(roll)


choices = itertools.product(["join", "one_record"], ["guardian", "most_junior"], [2, 40])
for seed, choice in enumerate(choices, start=1):
    rules = house_rules(seed, *choice)
    check(invented(seed, 30), rules, [1975, 2000, 2026])
    check(crowded.register(seed, rules), rules, [1994, 2000, 2001])

assert check(invented(1, 500), house_rules(1, "join", "guardian", 150), [2026]) > 17_000
