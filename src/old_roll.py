"""Enters the register's lines in the older roll, as the secretary would have."""
from membership_roll import MembershipRoll
from stet import Event, Listing


class OldRoll:
    def __init__(self, section_size):
        self._roll = MembershipRoll(section_size)

    @staticmethod
    def open(section_size):
        return OldRoll(section_size)

    def record(self, entries):
        for entry in entries:
            match entry.event:
                case Event.admitted() | Event.readmitted:
                    self._roll.admit(entry.record, entry.date, entry.line)
                case Event.left():
                    self._roll.strike_out(entry.record)
                case Event.died:
                    self._roll.note_death(entry.record)
                case Event.duplicate_of(kept):
                    self._roll.note_duplicate(entry.record, kept)
                case Event.guardian_named() | Event.corrected():
                    pass  # The older roll has nowhere to write these.
                case unknown:
                    raise ValueError(f"line {entry.line}: unknown event {unknown}")

    def renumber(self):
        return [
            Listing(each.number, each.record, each.written_on, each.register_line, each.section)
            for each in self._roll.renumber()
        ]
