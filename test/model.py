"""A slow, plain version of the house rules, written from README.md. It trusts its register."""
import calendar
from datetime import date, timedelta


def months_after(day, months):
    year, month = divmod(day.year * 12 + day.month - 1 + months, 12)
    return date(year, month + 1, min(day.day, calendar.monthrange(year, month + 1)[1]))


class Person:
    """Each spell of membership is [first day, line, last day, why it ended]."""

    def __init__(self, born, guardian, spell):
        self.born, self.spells, self.is_dead = born, [spell], False
        self.guardian = self.guardian_on_record = guardian
        self.named_on = spell[1] if guardian else 0  # The line that named the guardian.
        self.left_before = []  # Days that ended earlier spells, which one_record doesn't count.

    def last_day(self):
        return self.spells[-1][2]

    def seniority(self, rules):
        since, line = self.spells[0][:2]
        for (_, _, left, why), (back, back_line, _, _) in zip(self.spells, self.spells[1:]):
            rule = rules["lapse" if why == "lapsed" else "resignation"]
            limit = rule["restart_after_months"]
            if limit is not None and back > months_after(left, limit):
                since, line = back, back_line
            elif back > months_after(left, rule["keep_within_months"]):
                since, line = min((since + timedelta((back - left).days), line), (back, back_line))
        return since, line


def reasons_for(one, other):
    """Each record's last departure on a day gives its reason, and a lapse under either is a lapse."""
    first, second = ({last_day: why for _, _, last_day, why in spells} for spells in (one, other))
    return first | second | {day: why for day, why in first.items() if why == "lapsed"}


def union(one, other):
    joined, reasons = [], reasons_for(one, other)
    for spell in sorted(one + other, key=lambda spell: spell[:2]):
        if not joined or joined[-1][2] < spell[0]:
            joined.append(spell)
        last_day = max(joined[-1][2], spell[2])
        joined[-1][2:] = last_day, reasons[last_day]
    return joined


def merge(people, duplicate_record, kept_record, rules):
    duplicate, kept = people.pop(duplicate_record), people[kept_record]
    if rules["duplicates"] == "join":
        kept.spells = union(kept.spells, duplicate.spells)
    else:
        if kept.last_day() == duplicate.last_day():
            counted = min(kept, duplicate, key=lambda person: person.seniority(rules))
            counted.spells[-1][3] = reasons_for(kept.spells, duplicate.spells)[kept.last_day()]
        else:
            counted = max(kept, duplicate, key=Person.last_day)
        other = duplicate if counted is kept else kept
        ends = other.left_before + [last_day for _, _, last_day, _ in other.spells]
        kept.left_before = counted.left_before + [end for end in ends if end < counted.spells[0][0]]
        kept.spells = counted.spells
    kept.is_dead |= duplicate.is_dead
    if duplicate.named_on > kept.named_on:
        kept.guardian, kept.named_on = duplicate.guardian, duplicate.named_on
    kept.guardian_on_record = kept.guardian_on_record or duplicate.guardian_on_record


def people_on(roll_day, rows, rules):
    people = {}
    for line, row in enumerate(rows, start=2):
        day, event, record = date.fromisoformat(row["date"]), row["event"], row["record"]
        if day > roll_day:
            break
        spell = [day, line, date.max, None]
        if event == "admitted":
            people[record] = Person(date.fromisoformat(row["born"]), row["guardian"], spell)
        elif event in ("lapsed", "resigned"):
            people[record].spells[-1][2:] = day, event
        elif event == "readmitted":
            people[record].spells.append(spell)
        elif event == "died":
            people[record].is_dead = True
        elif event == "guardian":
            people[record].guardian = people[record].guardian_on_record = row["guardian"]
            people[record].named_on = line
        elif event == "corrected":
            admitted = date.fromisoformat(row["admitted"])
            if admitted >= max(people[record].left_before, default=date.min):
                people[record].spells[0][0] = admitted
        else:
            merge(people, record, row["same_as"], rules)

    kept = kept_records(roll_day, rows) | {"": ""}
    for person in people.values():
        person.guardian, person.guardian_on_record = kept[person.guardian], kept[person.guardian_on_record]
    return people


def sections_of(families, numbers, rules):
    """Each family is a list of records, with the guardian first."""

    def walks_at(family):
        at_guardian = rules["children"]["family_walks_at"] == "guardian"
        return numbers[family[0]] if at_guardian else max(map(numbers.get, family))

    sections = []
    for family in sorted(families, key=walks_at):
        if not sections or len(sections[-1] + family) > rules["section_size"]:
            sections.append([])
        sections[-1] += family
    return sections


def roll(year, rows, rules):
    """Returns (record, date counted from, section or None, is a child) for each number in turn."""
    day = date(year, **rules["roll_day"])
    return roll_of(people_on(day, rows, rules), day, rules)


def roll_of(people, day, rules):
    active = [r for r, person in people.items() if not person.is_dead and person.last_day() == date.max]
    active.sort(key=lambda record: people[record].seniority(rules))
    numbers = {record: number for number, record in enumerate(active, start=1)}

    def is_child(record):
        born = people[record].born
        return day.timetuple()[:3] < (born.year + rules["children"]["under_age"], born.month, born.day)

    families = {record: [record] for record in active if not is_child(record)}
    for record in filter(is_child, active):
        if people[record].guardian in families:
            families[people[record].guardian].append(record)

    sections = sections_of(families.values(), numbers, rules)
    section_of = {record: number for number, section in enumerate(sections, start=1) for record in section}
    return [(r, str(people[r].seniority(rules)[0]), section_of.get(r), is_child(r)) for r in active]


def last_roll_day(year, rules):
    """The day of the roll that this year's procession uses."""
    days = [date(each, **rules["roll_day"]) for each in (year - 1, year)]
    return max(day for day in days if day < date(year, 3, 15))


def kept_records(roll_day, rows):
    """Returns the record that each record in the register stands for on this day."""
    kept = {row["record"]: row["record"] for row in rows}
    for row in reversed(rows):
        if row["event"] == "duplicate" and date.fromisoformat(row["date"]) <= roll_day:
            kept[row["record"]] = kept[row["same_as"]]
    return kept


def holders_on(day, rows, rules):
    """Returns the record that a ticket under each record stands for, on the roll of this day."""
    people, person_of = people_on(day, rows, rules), kept_records(date.max, rows)
    on_roll = {}  # Each person's records, in order of number.
    for record, _, _, _ in roll_of(people, day, rules):
        on_roll.setdefault(person_of[record], []).append(record)

    def holder(record):
        theirs = on_roll.get(person_of[record], [])
        has_died = record in people and people[record].is_dead
        return theirs[0] if theirs and record not in theirs and not has_died else record

    return {written: holder(kept) for written, kept in kept_records(day, rows).items()}


def let_in(candidates, guardians, limit):
    """The candidates are in order of number, and `guardians` has the guardian of each child."""
    first = set(candidates[:limit])
    if all(guardians[record] in first for record in first if record in guardians):
        return first

    # Going by number alone would part a child from their guardian, so each waits until theirs is in.
    inside, waiting = {}, {}
    for record in candidates:
        if record in guardians and guardians[record] not in inside:
            waiting.setdefault(guardians[record], []).append(record)
        else:
            inside |= dict.fromkeys([record] + waiting.get(record, []))
    return set(list(inside)[:limit])


def procession(year, rows, rules, tickets, limit=None):
    """Returns what `procession` prints. Each ticket is a record and the names that it asks for."""
    day = last_roll_day(year, rules)
    people, holder_of = people_on(day, rows, rules), holders_on(day, rows, rules)
    places = roll_of(people, day, rules)
    names = {row["record"]: row["name"] for row in rows if row["event"] == "admitted"}
    asks = {holder_of[record]: wanted for record, wanted in tickets}
    numbers = {place[0]: number for number, place in enumerate(places, start=1)}
    children = {record for record, _, _, is_child in places if is_child}

    def obstacle(record):
        if record not in numbers:
            return "not on the roll"
        if record not in children:
            return None
        guardian = people[record].guardian
        reasons = [
            (not guardian, "no guardian is named"),
            (guardian not in numbers, "the guardian isn't on the roll"),
            (guardian in children, "the guardian is a child too"),
            (guardian not in asks, "the guardian has no ticket"),
        ]
        return next((reason for fits, reason in reasons if fits), None)

    candidates = [record for record in numbers if record in asks and not obstacle(record)]
    inside = let_in(candidates, {record: people[record].guardian for record in children}, limit)
    walkers = [record for record in candidates if record in inside]

    def why_not_walking(record):
        if obstacle(record) or record in inside:
            return obstacle(record)
        if numbers[record] < numbers[walkers[-1]]:
            return "a child comes in after the guardian, and no place was left"
        return f"the procession is full, the last place went to no. {numbers[walkers[-1]]}"

    families = {record: [record] for record in walkers if record not in children}
    for record in walkers:
        if record in children:
            families[people[record].guardian].append(record)

    posts = {post["name"]: post for post in rules["posts"]}
    holders, lines = {name: [] for name in posts}, {}

    def why_not(record, post):
        if record in children:
            return "children hold no posts"
        if len(families[record]) > 1:
            return "walks with a child"
        since = people[record].seniority(rules)[0]
        years = (int(f"{day:%Y%m%d}") - int(f"{since:%Y%m%d}")) // 10_000
        if years < post["years"]:
            return f"too few years ({years} of {post['years']})"
        if len(holders[post["name"]]) == post["places"]:
            return f"full, the last place went to no. {numbers[holders[post['name']][-1]]}"
        return None

    for record in walkers:
        company = f", with no. {numbers[people[record].guardian]}" if record in children else ""
        lines[record] = f"  No. {numbers[record]}, {names[record]}, record {record}{company}\n"
        for name in asks[record]:
            reason = why_not(record, posts[name])
            if not reason:
                holders[name].append(record)
                del families[record]
                break
            lines[record] += f"    Not {name}: {reason}\n"

    def group(title, records, size):
        return f"{title}: {len(records):,} of {size:,}\n" + "".join(map(lines.get, records))

    heading = f"The procession of {year}" + (f", by the roll of {day}" if day.year < year else "")
    blocks = [f"{heading}: {len(walkers):,} walking, {len(asks) - len(walkers):,} not walking\n"]
    blocks += [group(name, holders[name], post["places"]) for name, post in posts.items()]
    for number, section in enumerate(sections_of(families.values(), numbers, rules), start=1):
        blocks.append(group(f"Section {number}", section, rules["section_size"]))
    if left_out := sorted(filter(why_not_walking, asks), key=int):
        blocks.append("Not walking\n" + "".join(f"  {names[r]}, record {r}: {why_not_walking(r)}\n" for r in left_out))
    return "\n".join(blocks)
