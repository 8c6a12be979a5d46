"""The secretary's older membership roll.

It works as the paper book did. Each admission is written at the foot of the list, each departure
is struck out, and once a year the list is copied out afresh and numbered from one. It knows
nothing of the house rules: whoever comes back is written at the foot like a newcomer, no date is
ever corrected, and sections are cut by number alone, whoever the children belong to.
"""
from dataclasses import dataclass
from datetime import date


@dataclass
class Inscription:
    record: int
    written_on: date
    register_line: int
    is_struck_out: bool = False
    number: int | None = None  # None until the next renumbering.
    section: int | None = None


class MembershipRoll:
    def __init__(self, section_size):
        self._section_size = section_size
        self._inscriptions = []
        self._current = {}
        self._deceased = set()

    def admit(self, record, day, register_line):
        """Writes a new or returning member at the foot of the list."""
        if record in self._current:
            raise ValueError(f"record {record} is already on the roll")
        inscription = Inscription(record, day, register_line)
        self._inscriptions.append(inscription)
        self._current[record] = inscription

    def strike_out(self, record):
        self._current.pop(record).is_struck_out = True

    def note_death(self, record):
        self._deceased.add(record)
        if record in self._current:
            self.strike_out(record)

    def note_duplicate(self, duplicate, kept):
        """Strikes out the duplicate, or relabels it if it's the person's only place on the roll."""
        if duplicate in self._deceased or kept in self._deceased:
            self.note_death(duplicate)
            self.note_death(kept)
        elif duplicate in self._current and kept in self._current:
            self.strike_out(duplicate)
        elif duplicate in self._current:
            self._current[kept] = self._current.pop(duplicate)
            self._current[kept].record = kept

    def renumber(self):
        """Closes up the gaps, and returns the year's list."""
        self._inscriptions = [each for each in self._inscriptions if not each.is_struck_out]
        for position, inscription in enumerate(self._inscriptions):
            inscription.number = position + 1
            inscription.section = position // self._section_size + 1
        return list(self._inscriptions)
