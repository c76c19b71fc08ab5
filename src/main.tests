// These tests run the real main on a simulated machine.
import server/scenarios { CommandResult, run_command, write_file }

const sample: [u8] = embed "../sample/menu.json"

with scenarios

test "check prints a menu's screens, or its mistake" {
  scenarios.run(main, autostart: false, files: [("menu.json", sample)], () => {
    expect run_command("check --menu menu.json").stdout.contains("Welcome\n1. Internet\n2. Voice\n")

    write_file("menu.json", sample.replace("day-20min", "help"))
    expect run_command("check --menu menu.json")
      == CommandResult { exit_code: 1, stderr: "error: two items have the id help\n" }
  })
}
