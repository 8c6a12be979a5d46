// The secretary's older roll, which is written in Python. old_roll.py answers the port.
import glue
import time { Date }
import ./register { Entry, Record }

// A member's place on the old roll, which counts them from the day and line that wrote them in.
pub data Listing { number: Int, record: Record, since: Date, line: Int, section: Int }

pub foreign type OldRoll

pub port OldRolls {
  OldRoll.open(section_size: Int) -> OldRoll
  OldRoll.record(edit self, entries: [Entry]) fails glue.LibraryError
  OldRoll.renumber(edit self) -> List<Listing> fails glue.LibraryError
}
