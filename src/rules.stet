// The house rules, which the brotherhood supplies as a JSON file.
import json { Json }
import time { Date }
import unicode
import ./register { Leaving }

pub data HouseRules {
  roll_day: RollDay,
  lapse: ReturnRule,
  resignation: ReturnRule,
  duplicates: DuplicateRule,
  children: ChildRule,
  section_size: SectionSize,
  posts: Posts = [],
}

HouseRules is Json

pub type Count = Int where it >= 0, "can't be negative"
pub type SectionSize = Int where it >= 1, "must be 1 or more"
pub type Places = Int where it >= 1, "must be 1 or more"

// The day of each year on which members are renumbered. The year 2001 has no 29 February.
pub data RollDay { month: Int, day: Int }
  where Date.of(2001, month, day) is not none, "must be a day that every year has"

// What an absence costs. Between the two limits, the days away are deducted.
pub data ReturnRule { keep_within_months: Count, restart_after_months: Count? }
  where (restart_after_months else keep_within_months) >= keep_within_months,
    "restart_after_months can't be less than keep_within_months"

// Whether a person with two records is credited with the time under both, or under only one.
pub type DuplicateRule = join | one_record

pub data ChildRule { under_age: Count, family_walks_at: FamilyPlace }

// A family walks at its guardian's number, or at the highest number that any of them has.
pub type FamilyPlace = guardian | most_junior

// A job in the procession, such as carrying a banner, for members with enough years.
pub data Post { name: PostName, places: Places, years: Count }

pub type Posts = List<Post>
  where Set.of(it.map(post => post.name)).size == it.size, "can't have two posts with one name"

// A ticket has ";" between names, and ignores the spaces around them.
pub type PostName = Text
  where not it.is_empty(), "can't be empty",
    not it.chars.any(char => char == ';' or char.is_unsafe_to_print()),
    "can't have a semicolon or a control character",
    unicode.trim(it) == it, "can't have a space at either end"

pub fn parse(text: Str) -> HouseRules { json.decode_strict<HouseRules>(text) }

pub fn HouseRules.for_return(self, leaving: Leaving) -> ReturnRule {
  match leaving {
    :lapsed => @lapse
    :resigned => @resignation
  }
}

pub fn RollDay.in_year(self, year: time.Year) -> Date {
  claim result.year == year and result.month == @month and result.day == @day

  Date.of(year, @month, @day) else panic("every year has the roll day")
}

// The year of the first roll on or after this date. Dates end with the year 9999.
pub fn RollDay.first_year_from(self, date: Date) -> time.Year? {
  claim every year: time.Year {
    (result is some(first) and first <= year)
      == ((date.year, date.month, date.day) <= (year, @month, @day))
  }

  if date <= @in_year(date.year) { date.year } else { time.Year.of(date.year + 1) }
}

// The year of the roll that this year's procession uses. Holy Week never begins before 15 March, so
// only an earlier roll day is sure to have passed. Dates begin with the year 0.
pub fn RollDay.year_for_procession(self, year: time.Year) -> time.Year? {
  if (@month, @day) < (3, 15) { year } else { time.Year.of(year - 1) }
}

pub fn ChildRule.is_child(self, born: Date, on: Date) -> Bool {
  claim result == is_before_birthday(on, born, @under_age)

  whole_years(born, on) < @under_age
}

// An age, or years of membership. From 29 February, a year is complete on 1 March in other years.
pub fn whole_years(since: Date, on: Date) -> Int {
  claim every years: Int { (result < years) == is_before_birthday(on, since, years) }

  has_had_anniversary = (on.month, on.day) >= (since.month, since.day)
  on.year - since.year - if has_had_anniversary { 0 } else { 1 }
}

// Whether someone has yet to reach this age on this day.
pub spec fn is_before_birthday(day: Date, born: Date, age: Int) -> Bool {
  year = born.year + age
  is_leap = year % 4 == 0 and (year % 100 != 0 or year % 400 == 0)
  birthday = if born.month == 2 and born.day == 29 and not is_leap {
    (year, 3, 1)
  } else {
    (year, born.month, born.day)
  }

  (day.year, day.month, day.day) < birthday
}
