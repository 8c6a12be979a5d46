// These tests run the real main on a simulated machine.
import server/scenarios { CommandResult, run_command }
import ./helpers { register_text }

test "a register is read" with scenarios {
  text = register_text(["1980-03-01,admitted,1,Ana,1960-01-01"])
  scenarios.run(main, autostart: false, files: [("register.csv", text.bytes)], () => {
    expect run_command("register.csv") == CommandResult { stdout: "1 entry\n" }
  })
}
