// Tests of the command line, which run the real main on a simulated machine. Those of what the
// daemon then does are in src/daemon_tests/.
import server/scenarios { CommandResult, main_host, run_command, write_file }
import ./daemon_tests/gateway { dial, press }
import ./daemon_tests/machine { serve_command, with_daemon }
import ./test_menus { gift_menu, sample }

with scenarios

// Runs a scene on a machine that has this menu file, where the daemon hasn't been started.
pub fn with_machine(menu_text: Str, scene: fn()) {
  scenarios.run(main, autostart: false, files: [("menu.json", menu_text.bytes)], scene)
}

test "check prints a menu's screens, or its mistake" {
  with_machine(sample, () => {
    expect run_command("check --menu menu.json").stdout.contains("Welcome\n1. Internet\n2. Voice\n")

    write_file("menu.json", sample.replace("day-20min", "help"))
    expect run_command("check --menu menu.json")
      == CommandResult { exit_code: 1, stderr: "error: two items have the id help\n" }
  })
}

test "check refuses a character that UCS-2 lacks, and says where it is" {
  (before, place) = each(
    ("Daily 100MB", "items[0].items[0].label.en"),
    ("ድምፅ", "items[1].label.am"),
    ("Welcome", "title.en"),
    ("ለመግዛት", "items[2].text.am"),
  )

  with_machine(sample.replace(before, "Hot 🔥"), () => {
    checked = run_command("check --menu menu.json")
    expect checked.exit_code == 1 and checked.stdout.is_empty()
    expect checked.stderr.contains(place) and checked.stderr.contains("above U+FFFF")
  })
}

test "check refuses a label that's too long only for a gift's screens" {
  with_machine(gift_menu(amharic_letters: 45), () => {
    checked = run_command("check --menu menu.json")
    expect checked.exit_code == 1 and checked.stderr.contains(" day ")
    write_file("menu.json", gift_menu(can_be_given: false, amharic_letters: 45))
    expect run_command("check --menu menu.json").exit_code == 0
  })
}

test "the gateway's commands print one screen each" {
  with_daemon(() => {
    expect dial("a").stdout
      == "continue 1 gsm7\nWelcome\n1. Internet\n2. Voice\n3. Help\n4. Language\n"
    expect press(1, "4").stdout == "continue 2 ucs2\nLanguage\n1. አማርኛ\n2. English\n0. Back\n"
    expect press(1, "2")
      == CommandResult { exit_code: 3, stderr: "menud: the session has moved past this request\n" }
    expect press(2, each("--help", "''", "--socket=x")).stdout
      .starts_with("continue 3 ucs2\nLanguage")
    expect dial("b", phone: "0911000001").exit_code == 2
    main_host().send_sigterm()
    expect main_host().take_service_exit_codes() == [0]
    expect dial("b").exit_code == 1
  })
}

test "serve refuses a limit that isn't a price" {
  with_machine(gift_menu(), () => {
    refused = run_command("{serve_command} --gift-limit {each("-1", "1.005", "ten")}")
    expect refused.exit_code == 2 and refused.stderr.contains("--gift-limit")
  })
}
