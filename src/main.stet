// seniority REGISTER
import cli
import io
import system
import ./register

// Checks a brotherhood's register.
data Options { register: cli.File }

Options is cli.Cli { register as "REGISTER" }

fn main() -> u8 {
  options = cli.read<Options>("seniority") catch e { return cli.report(e) }
  entries = register.parse(io.read_text(options.register.path())) catch e {
    return io.report(1, "seniority: {system.unquoted_line("{e}")}")
  }

  Console.print(entries.size.with_noun("entry", "entries"))
  0
}
