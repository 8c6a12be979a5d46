"""Makes a consistent register with what `invent` seldom or never has: many entries on one day,
dates that are corrected forward, merges of merges, and guardians who are children or are merged."""
import random
from datetime import date, timedelta

import model

COLUMNS = ["date", "event", "record", "name", "born", "guardian", "admitted", "same_as"]
DAYS = [date(1990, 3, 1) + timedelta(200 * step) for step in range(20)]
BIRTHS = ["1960-01-01", "1980-02-29", "1986-03-01", "1986-03-02", "1990-01-01"]
EVENTS = ["admitted", "lapsed", "resigned", "readmitted", "guardian", "corrected", "duplicate"]


def register(seed, rules):
    rng, rows = random.Random(seed), []
    for day in DAYS:
        for _ in range(60):
            event = rng.choices(EVENTS + ["died"], [6, 4, 4, 12, 2, 4, 2, 0.3])[0]
            row = next_row(rng, event, day, model.people_on(day, rows, rules), str(len(rows) + 1))
            if row:
                rows.append(dict.fromkeys(COLUMNS, "") | row | {"date": str(day), "event": event})
    return "".join(",".join(cells) + "\n" for cells in [COLUMNS] + [row.values() for row in rows])


def next_row(rng, event, day, people, new_record):
    """Returns None if the event doesn't fit the member that was drawn."""
    living = [record for record, person in people.items() if not person.is_dead]
    if event == "admitted":
        guardian = rng.choice(living + [""])
        return {"record": new_record, "name": "Someone", "born": rng.choice(BIRTHS), "guardian": guardian}
    if len(living) < 2:
        return None

    # Favoring the newest records makes it likely that someone leaves on the day that they joined.
    record, other = rng.sample(living[-rng.choice([4, 1000]):], 2)
    spells = people[record].spells
    is_away = people[record].last_day() != date.max
    if event == "corrected":
        dates = [each for each in DAYS if each <= min(day, spells[0][2])]
        return {"record": record, "admitted": str(rng.choice(dates))}
    if event == "duplicate" and (has_named(people[record], other) or has_named(people[other], record)):
        return None
    if event in ("guardian", "duplicate"):
        return {"record": record, "guardian" if event == "guardian" else "same_as": other}
    return {"record": record} if event == "died" or is_away == (event == "readmitted") else None


def has_named(person, guardian):
    return guardian in (person.guardian, person.guardian_on_record)
