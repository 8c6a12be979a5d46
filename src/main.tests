// Runs the real main on a simulated machine. These tests cover what the commands have in common,
// and those in commands/ use the same helpers to cover each one.
import server/scenarios { CommandResult, run_command, start_command, write_file }
import ./helpers { header, register_text, rules_text, usual_rules }
import ./rules { DuplicateRule, HouseRules }

pub const example: [u8] = embed "../example/register.csv"
pub const example_tickets: Str = embed "../example/tickets.csv"

pub fn with_example(scene: fn()) {
  files: [(Str, [u8])] = [("register", example), ("rules", rules_text.bytes)]
  scenarios.run(main, autostart: false, files: files, scene)
}

pub fn write_register(lines: [Str]) { write_file("register", register_text(lines)) }

pub fn write_rules(house_rules: HouseRules) { write_file("rules", json.encode(house_rules)) }

pub fn failure(message: Str) -> CommandResult {
  CommandResult { exit_code: 1, stderr: "seniority: {message}\n" }
}

pub fn run_on(lines: [Str], command: Str, duplicates: DuplicateRule = :join) -> CommandResult {
  write_register(lines)
  write_rules(HouseRules { ..usual_rules(), duplicates })
  run_command(command)
}

// Ana's family walks at her child Pablo's number, and the other two children aren't placed.
pub fn write_families() {
  var house_rules = usual_rules()
  house_rules.children.family_walks_at = :most_junior
  house_rules.section_size = 3
  write_rules(house_rules)
  write_register([
    "1980-03-01,admitted,1,Ana,1955-01-01",
    "1981-03-01,admitted,2,Blas,1955-01-01",
    "1982-03-01,admitted,3,Carmen,1955-01-01",
    "1993-03-01,admitted,4,Pablo,1988-01-01,1",
    "1994-03-01,admitted,5,Marta,1989-01-01,4",
    "1995-03-01,admitted,6,Julio,1990-01-01",
  ])
}

pub fn procession_for(tickets_text: Str, limit: Int? = none) -> CommandResult {
  write_file("tickets", tickets_text)
  option: Text = if limit is some(places) { " --limit {places}" } else { "" }
  run_command("procession register rules tickets --year 1996{option}")
}

pub fn without_posts() -> HouseRules { HouseRules { ..usual_rules(), posts: [] } }

test "a problem names its file" with scenarios {
  with_example(() => {
    expect run_command("roll nowhere rules") == failure("nowhere: no such file or folder")
    expect run_command("roll register register").stderr.starts_with("seniority: register: ")

    write_register(["1990-01-01,died,1"])
    expect run_command("roll register rules --year 1980")
      == failure("register: line 2: record 1 hasn't been admitted")

    write_file("register", header)
    expect run_command("roll register rules")
      == failure("the register has no latest roll, so choose one with --year")
  })
}

test "a contradiction is refused, even if it's later than the year that was asked for"
    with scenarios {
  lines: List<Str> = ["1980-03-01,admitted,1,Ana,1955-01-01", "1990-03-01,readmitted,1"]
  with_example(() => {
    expect run_on(lines, "roll register rules --year 1985")
      == failure("register: line 3: record 1 hasn't left, so can't be readmitted")
  })
}

test "a reader that goes away ends the tool with 141" with scenarios {
  with_example(() => {
    process = start_command("roll register rules")
    process.close_output()
    expect process.wait_for_exit(1m) == 141
  })
}

test "an invented register can be read by the other commands" with scenarios {
  with_example(() => {
    write_file("register", run_command("invent --from 1990 --to 1999 --admissions 5").stdout)
    expect run_command("roll register rules").stdout.starts_with("The roll on 2000-01-31: ")
    expect run_command("invent --from 1990 --to 1989").exit_code == 2
  })
}

fn ditto_failure(file: Str, line: Int) -> CommandResult {
  failure("{file}: line {line}: a ditto mark would swallow the next lines, so write it out")
}

const header_with_notes = "date,event,record,name,born,guardian,admitted,same_as,notes\n"

test "ditto marks in the register are refused" with scenarios {
  with_example(() => {
    write_file(
      "register",
      header_with_notes
        + "1960-03-01,admitted,1,Manuel,1940-01-01,,,,paid\n"
        + "1985-03-01,admitted,2,Lola,1970-01-01,,,,\"\n"
        + "1986-03-01,admitted,3,Blas,1970-01-01,,,,\"\n"
        + "1987-03-01,admitted,4,Eva,1970-01-01,,,,\n",
    )
    expect run_command("roll register rules") == ditto_failure("register", 3)
  })
}

test "ditto marks in the tickets are refused" with scenarios {
  with_example(() => {
    expect procession_for("record,notes,asks\n1,paid,Banner\n2,\",Banner\n3,\",Lantern\n")
      == ditto_failure("tickets", 3)
  })
}

test "a note of several lines isn't taken for a ditto mark" with scenarios {
  with_example(() => {
    write_file(
      "register",
      header_with_notes
        + "1960-03-01,admitted,1,Manuel,1940-01-01,,,,\"Pays by bank,\nevery January\"\n"
        + "1995-03-15,admitted,2,Ana,1960-01-01,,,,\n",
    )
    expect run_command("roll register rules").stdout
      .starts_with("The roll on 1996-01-31: 2 members\n")
  })
}
