// Invents decades of a brotherhood's register. The same plan always gives the same register.
import cli
import random
import time { Date }
import ./register { Entry, Event, Record }
import ./rules { Count }

pub data Plan {
  seed: Int = 1,           // each seed gives different people
  from: PlanYear = 1965,   // the first year
  to: PlanYear = 2025,     // the last year
  admissions: Count = 20,  // new members in each year
} where from <= to, "--from is later than --to"

pub Plan is cli.Cli { from as "--from YEAR", to as "--to YEAR" }

// The founders have to be born on a date that can be written.
pub type PlanYear = Int where 100 <= it <= 9999

const given_names: [Str] = [
  "Ana", "Antonio", "Carmen", "Curro", "Dolores", "Esperanza", "Fernando", "Inés", "Joaquín",
  "José Luis", "Lola", "Macarena", "Manuel", "María", "Pablo", "Rafael", "Reyes", "Rocío",
]

const surnames: [Str] = [
  "Bernal", "Cano", "Díaz", "Domínguez", "García", "Gil", "Ibáñez", "León", "Luna", "Márquez",
  "Mora", "Muñoz", "Ortega", "Peña", "Ríos", "Romero", "Ruiz", "Sánchez", "Soto", "Vega",
]

type State = active | away | dead

type Person {
  name: Text,
  born: Date,
  admitted: Date,
  record: Record,
  forgotten_record: Record? = none,  // An earlier record that the secretary hasn't noticed.
  is_forgotten_record_active: Bool = false,
  state: State = :active,
}

type Town {
  rng: random.Rng,
  today: Date,
  people: List<Person> = [],
  entries: List<Entry> = [],
  next_record: Record = 1,
}

pub fn entries(plan: Plan) -> List<Entry> {
  var town = Town { rng: random.new(plan.seed), today: new_year(plan.from) }
  for year in plan.from..=plan.to {
    // Each living person has one turn in the year, and each none is a newcomer's.
    var turns = List<Size?>()
    turns.grow_by(plan.admissions, none)
    for index, person in town.people {
      if person.state != :dead { turns.push(index) }
    }

    town.rng.shuffle(edit turns)
    for at, turn in turns {
      town.today = days_after(new_year(year), at * 365 / turns.size)
      if turn is some(index) { town.take_turn(index) } else { town.admit_newcomer() }
    }
  }

  take town.entries
}

fn new_year(year: PlanYear) -> Date { Date { year, month: 1, day: 1 } }

fn days_after(date: Date, days: Int) -> Date {
  date.plus_days(days) else panic("a plan's years leave room for every date")
}

fn Town.write(edit self, record: Record, take event: Event) {
  // The header is the first line.
  @entries.push(Entry { line: @entries.size + 2, date: @today, record, event })
}

fn Town.happens(edit self, per_thousand: Int) -> Bool { @rng.below(1000) < per_thousand }

fn Town.pick(edit self, names: [Str]) -> Text { names[@rng.below(names.size)] }

// An active adult, unless a few tries find none.
fn Town.find_guardian(edit self) -> Record? {
  if @people.is_empty() { return none }
  for _ in 0..10 {
    person = @people[@rng.below(@people.size)]
    if person.state == :active and @today.year - person.born.year > 20 { return person.record }
  }

  none
}

fn Town.open_record(edit self, name: Str, born: Date, guardian: Record?) -> Record {
  record = @next_record
  @next_record += 1
  @write(record, :admitted(name, born, guardian))
  record
}

fn Town.admit_newcomer(edit self) {
  guardian = if @happens(350) { @find_guardian() } else { none }
  age = if guardian is none { @rng.between(18, 55) } else { @rng.between(0, 11) }
  born = days_after(@today, -(age * 365 + @rng.below(365)))
  name = "{@pick(given_names)} {@pick(surnames)} {@pick(surnames)}"
  record = @open_record(name, born, guardian)
  @people.push(Person { name, born, admitted: @today, record })
}

fn Town.take_turn(edit self, index: Size) {
  var person = @people[index]
  age = @today.year - person.born.year
  if person.forgotten_record is some(earlier) and @happens(250) {
    @write(person.record, :duplicate_of(earlier))
    person.record = earlier
    person.forgotten_record = none
    if person.is_forgotten_record_active { person.state = :active }
  } else if @happens(if age < 65 { 2 } else { (age - 64) * 5 }) {
    @write(person.record, :died)
    person.state = :dead
  } else if person.state == :away {
    if @happens(90) { @come_back(edit person) }
  } else if @happens(25) {
    @write(person.record, :left(if @happens(750) { :lapsed } else { :resigned }))
    person.state = :away
  } else if age < 14 and @happens(100) {
    if @find_guardian() is some(guardian) { @write(person.record, :guardian_named(guardian)) }
  } else if @happens(2) {
    earlier = days_after(person.admitted, -@rng.between(1, 1500))
    @write(person.record, :corrected(max(earlier, person.born)))
  } else if person.forgotten_record is none and @happens(1) {
    @admit_again(edit person)
  }

  @people[index] = person
}

fn Town.come_back(edit self, edit person: Person) {
  if person.forgotten_record is none and @happens(150) {
    @admit_again(edit person)
  } else {
    @write(person.record, :readmitted)
  }

  person.state = :active
}

// The secretary doesn't recognize someone, and opens a second record.
fn Town.admit_again(edit self, edit person: Person) {
  person.forgotten_record = person.record
  person.is_forgotten_record_active = person.state == :active
  person.record = @open_record(person.name, person.born, none)
}
