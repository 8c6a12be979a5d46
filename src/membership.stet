// When one person has belonged to the brotherhood, and what seniority the house rules give for it.
import time { Date }
import ./register { Leaving }
import ./rules { HouseRules, ReturnRule }

// A day from which membership counts. The register's line decides between members who share a day.
pub data Start { date: Date, line: Int }

pub fn Start.is_before(self, other: Start) -> Bool {
  claim result == (@rank() < other.rank())

  (@date, @line) < (other.date, other.line)
}

// A start's place in the order of seniority, as its day and line.
pub spec fn Start.rank(self) -> (Int, Int) { (time.epoch_day(@date), @line) }

pub data Departure { date: Date, why: Leaving }
pub data Absence { left: Departure, back: Start } where left.date <= back.date

pub data Membership {
  admitted: Start,
  absences: List<Absence> = [],
  departure: Departure? = none,  // This is set while they're away.
  corrected_from: Date? = none,  // The admission date as it was first recorded, if that was wrong.

  // The days on which they left before this admission, under records whose time doesn't count.
  earlier_departures: List<Date> = [],
}
  where every i, absence in absences {
    (if i == 0 { admitted.date } else { absences[i - 1].back.date }) <= absence.left.date
      and (if i == 0 { admitted } else { absences[i - 1].back }).is_before(absence.back)
  },
    if departure is some(left) { (absences.last()?.back else admitted).date <= left.date }

// What a return does to a member's seniority.
pub type Outcome = kept | deducted | restarted

pub fn Membership.latest_start(self) -> Start { @absences.last()?.back else @admitted }

pub fn Membership.first_departure(self) -> Departure? { @absences.first()?.left else @departure }

pub spec fn Membership.has_start(self, start: Start) -> Bool {
  start == @admitted or any absence in @absences { absence.back == start }
}

pub spec fn Membership.has_departure(self, left: Departure) -> Bool {
  @departure == left or any absence in @absences { absence.left == left }
}

pub spec fn Membership.is_unbroken(self) -> Bool { @absences.is_empty() and @departure is none }

// Whether they were a member at the end of this day, which is counted from 1970.
pub spec fn Membership.covers(self, day: Int) -> Bool {
  is_covered(day, @admitted, @absences, @departure)
}

pub spec fn is_covered(day: Int, admitted: Start, absences: [Absence], left: Departure?) -> Bool {
  time.epoch_day(admitted.date) <= day
    and not (left is some(departure) and time.epoch_day(departure.date) <= day)
    and every absence in absences {
      day < time.epoch_day(absence.left.date) or time.epoch_day(absence.back.date) <= day
    }
}

// The start from which the member's seniority is counted. The earliest goes first on the roll.
pub fn Membership.seniority(self, rules: HouseRules) -> Start {
  claim result.rank() == @due_rank(rules)
  claim if @absences.is_empty() { result == @admitted }
  claim result.line == @admitted.line
    or any absence in @absences { absence.back.line == result.line }

  // No absence gains a member anything, or leaves them worse off than a newcomer.
  claim @admitted.rank() <= result.rank() <= @latest_start().rank()

  var since = @admitted
  for at, absence in @absences {
    invariant since.rank() == rank_after(@admitted, @absences[..at], rules)
    invariant since.rank() <= (if at == 0 { @admitted } else { @absences[at - 1].back }).rank()

    since = absence.applied_to(since, rules)
  }

  since
}

pub fn Absence.days(self) -> Int { time.days_between(@left.date, @back.date) }

pub fn Absence.outcome(self, rules: HouseRules) -> Outcome {
  claim result == due_outcome(self, rules)

  rule = rules.for_return(@left.why)
  if @is_within(rule.keep_within_months) { return :kept }
  if rule.restart_after_months is some(months) and not @is_within(months) { return :restarted }
  :deducted
}

fn Absence.is_within(self, months: rules.Count) -> Bool {
  // A limit that ends after the year 9999 is later than any return.
  last_day = @left.date.plus_months(months) else return true
  @back.date <= last_day
}

// The member's seniority after this absence, given what it was before.
pub fn Absence.applied_to(self, since: Start, rules: HouseRules) -> Start {
  require since.date <= @left.date
  claim result.rank() == rank_on_return(since.rank(), self, rules)
  claim since.date <= result.date <= @back.date
  claim if since.is_before(@back) { since.rank() <= result.rank() <= @back.rank() }

  match @outcome(rules) {
    :kept => since
    :restarted => @back
    :deducted => {
      date = since.date.plus_days(@days()) else panic("that's no later than the return")
      moved = Start { ..since, date }

      // In joined records, a return can be on an earlier line than the admission.
      if @back.is_before(moved) { @back } else { moved }
    }
  }
}

// The house rules on absences, in README.md's terms. These share no code with the functions above.

spec fn is_back_within(absence: Absence, months: Int) -> Bool {
  (left, back) = (absence.left.date, absence.back.date)
  months_later = (back.year - left.year) * 12 + back.month - left.month
  months_later < months or months_later == months and back.day <= left.day
}

pub spec fn due_outcome(absence: Absence, rules: HouseRules) -> Outcome {
  rule = if absence.left.why is :lapsed { rules.lapse } else { rules.resignation }
  if is_back_within(absence, rule.keep_within_months) { return :kept }

  limit = rule.restart_after_months else return :deducted
  if is_back_within(absence, limit) { :deducted } else { :restarted }
}

pub spec fn rank_on_return(before: (Int, Int), absence: Absence, rules: HouseRules) -> (Int, Int) {
  days_away = time.epoch_day(absence.back.date) - time.epoch_day(absence.left.date)
  moved = (before.0 + days_away, before.1)
  match due_outcome(absence, rules) {
    :kept => before
    :deducted => if moved <= absence.back.rank() { moved } else { absence.back.rank() }
    :restarted => absence.back.rank()
  }
}

pub spec fn Membership.due_rank(self, rules: HouseRules) -> (Int, Int) {
  rank_after(@admitted, @absences, rules)
}

// Each absence is judged by itself, and builds on those before it.
pub spec fn rank_after(admitted: Start, absences: [Absence], rules: HouseRules) -> (Int, Int) {
  last = absences.last() else return admitted.rank()
  rank_on_return(rank_after(admitted, absences[..absences.size - 1], rules), last, rules)
}

// One more absence never gains on the seniority that the member left with, and never leaves them
// behind someone who joined on the line of their return.
pub proof fn returning_gains_nothing(
  before: Membership,
  absence: Absence,
  after: Membership,
  rules: HouseRules,
) {
  require after.admitted == before.admitted, after.absences == before.absences + [absence]
  claim before.seniority(rules).rank() <= after.seniority(rules).rank() <= absence.back.rank()
}

pub proof fn starts_rise(membership: Membership) {
  claim every absence in membership.absences {
    membership.admitted.date <= absence.left.date
      and membership.admitted.rank() < absence.back.rank()
      and absence.back.date <= membership.latest_start().date
  }

  claim every j, later in membership.absences {
    every i in 0..j { membership.absences[i].back.date <= later.left.date }
  }
}
