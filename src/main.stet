// seniority COMMAND ...
//
// Reads the command line and the files, and prints what the other modules make of them.
import cli
import csv
import glue
import io
import json
import system
import time { Year }
import ./comparison { Comparison }
import ./csv_file
import ./explanation
import ./history { History }
import ./invent
import ./procession { Procession }
import ./register { Record }
import ./report
import ./rules { Places }
import ./stewards_list
import ./tickets

// Numbers a brotherhood's members by seniority, and places them in the procession.
type Command =
  | roll(register: cli.File, rules: cli.File, When)  // print a year's roll
  | compare(register: cli.File, rules: cli.File, When)  // replay both rolls, and explain changes
  | explain(register: cli.File, rules: cli.File, record: Record, When)  // explain one place in full
  // draw up the procession from the year's tickets
  | procession(register: cli.File, rules: cli.File, tickets: cli.File, HolyWeek)
  | invent(invent.Plan)  // print an invented register

Command is cli.Cli

data When {
  year: Year?,  // the roll's year, by default the first that takes in the whole register
}

When is cli.Cli { year as "--year YEAR" }

// The register has moved on by Holy Week, so the latest roll would be the wrong one.
data HolyWeek {
  year: Year,      // the year of the procession, which uses the last roll before 15 March
  limit: Places?,  // let only N walk, by seniority
}

HolyWeek is cli.Cli { year as "--year YEAR", limit as "--limit N" }

// Only `draw_up` makes a procession, so its claim about the roll covers them all.
claim never uses Procession.of except [draw_up]

// Every row below a CSV file's header goes through the check for ditto marks.
claim never uses csv.Reader.next except [csv.named_reader, csv_file.next_row]

// A failure, in the words that the user will see.
type Problem { message: Text }

fn read_history(register_file: cli.File, rules_file: cli.File) -> History {
  house_rules = rules.parse(read(rules_file)) catch json.Error(e) {
    fail Problem { message: "{rules_file.text()}: {e}" }
  }

  text = read(register_file)
  History(register.parse(text), house_rules) catch e {
    fail Problem { message: "{register_file.text()}: {e}" }
  }
}

fn read(file: cli.File) -> Text {
  io.read_text(file.path()) catch e { fail Problem { message: "{e.unquoted()}" } }
}

fn When.year_in(self, history: History) -> Year {
  @year
    else history.latest_year()
    else fail Problem { message: "the register has no latest roll, so choose one with --year" }
}

fn replay(history: History, year: Year, visit: fn(Comparison)) -> Comparison {
  comparison.replay(history, year, visit) catch e {
    fail match e {
      comparison.Unexplained(problem) => Problem { message: "{problem}" }
      glue.LibraryError(error) => Problem { message: "the old roll failed: {error}" }
    }
  }
}

fn compare(history: History, year: Year) -> Text {
  var rows = List<List<Text>>()
  last = replay(history, year, each_year => rows.push(report.year_row(each_year)))
  "{report.years(rows)}\n{explanation.for_changed_places(last, history.rules)}"
}

fn explain(history: History, record: Record, year: Year) -> Text {
  last = replay(history, year, _ => {})
  explanation.for_record(record, last, history.rules)
    else fail Problem { message: "record {record} hadn't been admitted by {last.edition.day}" }
}

fn draw_up(history: History, tickets_file: cli.File, holy_week: HolyWeek) -> Text {
  // A procession goes by the last roll before 15 March, when Holy Week begins at the earliest.
  claim before Procession.of(used, _, _, _) {
    (holy_week.year - 1, 3, 15) <= (used.day.year, used.day.month, used.day.day)
      and (used.day.year, used.day.month, used.day.day) < (holy_week.year, 3, 15)
  }

  roll_year = history.rules.roll_day.year_for_procession(holy_week.year) else fail cli.invalid(
    "seniority",
    "--year must be 1 or more, if the roll day is 15 March or later",
  )
  edition = history.edition(roll_year)
  text = read(tickets_file)
  taken = tickets.parse(text, history, edition) catch e {
    fail Problem { message: "{tickets_file.text()}: {e}" }
  }

  procession = Procession.of(edition, taken, history.rules, holy_week.limit)
  stewards_list.text(procession, holy_week.year, edition.day, history.rules)
}

fn output_of(command: Command) -> Text {
  match command {
    :roll(register_file, rules_file, when) => {
      history = read_history(register_file, rules_file)
      report.roll(history.edition(when.year_in(history)))
    }
    :compare(register_file, rules_file, when) => {
      history = read_history(register_file, rules_file)
      compare(history, when.year_in(history))
    }
    :explain(register_file, rules_file, record, when) => {
      history = read_history(register_file, rules_file)
      explain(history, record, when.year_in(history))
    }
    :procession(register_file, rules_file, tickets_file, holy_week) => {
      draw_up(read_history(register_file, rules_file), tickets_file, holy_week)
    }
    :invent(plan) => register.write(invent.entries(plan))
  }
}

fn main() -> u8 {
  command = cli.read<Command>("seniority") catch e { return cli.report(e) }
  output = output_of(command) catch e {
    return match e {
      Problem(problem) => io.report(1, "seniority: {system.unquoted_line(problem.message)}")
      cli.Error(error) => cli.report(error)
    }
  }

  io.with_stdout(add => add(output)) catch e {
    return io.report(1, "seniority: the output is incomplete: {e}")
  }

  0
}
