// Works out the true reason for each change of sides, and compares it with what members are told.
import ./book { Book }
import ./comparison { Comparison, Pair }
import ./crowded { Choices, Step, admission_dates, history_from, last_year }
import ./explanation
import ./history { History }
import ./invent
import ./old_roll { Listing }
import ./register { Record }

const only_yours = "their date hasn't changed, but yours has"
const yours_is_enough = "their date changed too, but the change in yours is enough"

const returned = "earlier time credited on return"
const corrected = "admission date corrected"
const merged = "duplicate records merged"

// The old roll's records, in the order that they'd have if only this member's date had changed.
fn with_only_their_change(reader: Pair, comparison: Comparison) -> List<Record> {
  since = reader.standing.place.since
  listings = comparison.pairs.map(pair => {
    if pair == reader {
      Listing { ..pair.listing, since: since.date, line: since.line }
    } else {
      pair.listing
    }
  })

  listings.sorted_by(listing => (listing.since, listing.line)).map(listing => listing.record)
}

// Each member's own causes, with their corrections and merges taken from the register's lines.
fn true_causes(history: History, book: Book) -> Map<Record, Text> {
  dates = admission_dates(history)
  var causes = Map<Record, Text>()
  for record, member in book.members {
    admissions = history.entries.filter(entry => {
      entry.event is :admitted(_, _, _) and book.current_record(entry.record) == record
    })

    absences = member.membership.absences
    restarts = absences.filter(absence => absence.outcome(history.rules) is :restarted)
    is_corrected = admissions.any(entry => {
      date = dates[entry.line]
      date != entry.date and restarts.all(restart => restart.back.date <= date)
    })

    var named = List<Str>()
    if absences.last() != restarts.last() { named.push(returned) }
    if is_corrected { named.push(corrected) }
    if admissions.size > 1 { named.push(merged) }
    causes[record] = named.join("; ")
  }

  causes
}

// The record and the true reason of each member who is now on this side of the reader, and wasn't.
fn true_reasons(
  reader: Pair,
  side: Str,
  comparison: Comparison,
  causes: Map<Record, Text>,
) -> List<(Text, Text)> {
  order = with_only_their_change(reader, comparison)
  ahead_anyway = order[..order.find(reader.listing.record) else panic("the reader is a member")]
  var reasons = List<(Text, Text)>()
  for other in comparison.pairs {
    is_ahead = other.standing.place.number < reader.standing.place.number
    was_ahead = other.listing.number < reader.listing.number
    if is_ahead == was_ahead or is_ahead != (side == "ahead") { continue }

    reason = match other.causes {
      none => only_yours
      some(_) if ahead_anyway.has(other.listing.record) == is_ahead => yours_is_enough
      some(_) => causes[other.listing.record]
    }

    reasons.push(("{other.listing.record}", reason))
  }

  reasons
}

// The lines that an explanation has under its heading for one side.
fn group_in(text: Str, side: Str) -> List<Str> {
  rest = text.cut_text("and now {side}: ").1 else return []
  lines = rest.lines()[1..]
  end = lines.find_where(line => not line.starts_with("      ")) else panic("the sum comes next")
  lines[..end].map(line => line.trim())
}

// The Record and Why of each row that `explain` prints.
fn named_in(text: Str, side: Str) -> List<(Text, Text)> {
  group_in(text, side).filter(row => not row.starts_with("No.")).map(row => {
    ("{row.words().list()[2]}", "{row.cut_last(')').1?.trim() else panic("a row has its lines")}")
  })
}

fn check_reasons(history: History) {
  last = comparison.replay(history, last_year(history), _ => {})
  compared = explanation.for_changed_places(last, history.rules)
  causes = true_causes(history, last.edition.book)
  wordings: List<Text> = [
    returned,
    corrected,
    merged,
    "{returned}; {corrected}",
    "{returned}; {merged}",
    "{corrected}; {merged}",
    "{returned}; {corrected}; {merged}",
    only_yours,
    yours_is_enough,
  ]
  for reader in last.pairs {
    record = reader.listing.record
    explained = explanation.for_record(record, last, history.rules) else panic("they're a member")
    counted =
      compared.split_text("\n\n").first_where(place => place.contains(", record {record}: "))
    for side in ["ahead", "behind"] {
      reasons = true_reasons(reader, side, last, causes)
      expect named_in(explained, side) == reasons

      if not reader.has_changed() { continue }

      counts = wordings.filter_map(wording => {
        count = reasons.count(each => each.1 == wording)
        if count == 0 { none } else { some("{count}: {wording}") }
      })

      expect counted.map(place => group_in(place, side).join("\n")) == counts.join("\n")
    }
  }
}

test "explain and compare give each member the true reasons" (steps: List<Step>, choices: Choices) {
  check_reasons(history_from(steps, choices))
}

test "the reasons are true after invented decades too" (seed: Int, choices: Choices) {
  entries = invent.entries(invent.Plan { seed, from: 1980, to: 2010, admissions: 2 })
  check_reasons(History(entries, choices.house_rules()))
}
