// Tests of the command line, which run the real main on a simulated machine. Those of what the
// daemon then does are in src/daemon_tests/.
import server/scenarios { CommandResult, main_host, run_command, write_file }
import ./daemon_tests/gateway { dial, press }
import ./daemon_tests/machine { serve_command, with_daemon }
import ./test_menus { gift_menu, sample }

with scenarios

// Runs a scene on a machine that has this menu file, where the daemon hasn't been started.
pub fn with_machine(menu_text: Str, scene: fn()) {
  scenarios.run(main, autostart: false, files: [("menu.json", menu_text.bytes)], scene)
}

test "check prints a menu's screens, or its mistake" {
  with_machine(sample, () => {
    expect run_command("check --menu menu.json").stdout.contains("Welcome\n1. Internet\n2. Voice\n")

    write_file("menu.json", sample.replace("day-20min", "help"))
    expect run_command("check --menu menu.json")
      == CommandResult { exit_code: 1, stderr: "error: two items have the id help\n" }
  })
}

test "check refuses a character that UCS-2 lacks, and says where it is" {
  (before, place) = each(
    ("Daily 100MB", "items[0].items[0].label.en"),
    ("ድምፅ", "items[1].label.am"),
    ("Welcome", "title.en"),
    ("ለመግዛት", "items[2].text.am"),
  )

  with_machine(sample.replace(before, "Hot 🔥"), () => {
    checked = run_command("check --menu menu.json")
    expect checked.exit_code == 1 and checked.stdout.is_empty()
    expect checked.stderr.contains(place) and checked.stderr.contains("above U+FFFF")
  })
}

test "check refuses a label that's too long only for a gift's screens" {
  with_machine(gift_menu(amharic_letters: 45), () => {
    checked = run_command("check --menu menu.json")
    expect checked.exit_code == 1 and checked.stderr.contains(" day ")
    write_file("menu.json", gift_menu(can_be_given: false, amharic_letters: 45))
    expect run_command("check --menu menu.json").exit_code == 0
  })
}

test "the gateway's commands print one screen each" {
  with_daemon(() => {
    expect dial("a").stdout
      == "continue 1 gsm7\nWelcome\n1. Internet\n2. Voice\n3. Help\n4. Language\n"
    expect press(1, "4").stdout == "continue 2 ucs2\nLanguage\n1. አማርኛ\n2. English\n0. Back\n"
    expect press(1, "2")
      == CommandResult { exit_code: 3, stderr: "menud: the session has moved past this request\n" }
    expect press(2, each("--help", "''", "--socket=x")).stdout
      .starts_with("continue 3 ucs2\nLanguage")
    expect dial("b", phone: "0911000001").exit_code == 2
    main_host().send_sigterm()
    expect main_host().take_service_exit_codes() == [0]
    expect dial("b").exit_code == 1
  })
}

test "dial takes a phone of up to 15 digits, and a call id of 1 to 256 bytes" {
  with_daemon(sample, () => {
    expect dial("c".repeat(256), phone: "251911000001234").stdout
      == "continue 1 ucs2\nእንኳን ደህና መጡ\n1. ኢንተርኔት\n2. ድምፅ\n3. እገዛ\n4. Language\n"
    for phone in ["2519110000012345", "+251911000001"] { expect dial("a", phone).exit_code == 2 }
    for call in ["c".repeat(257), "''"] { expect dial(call).exit_code == 2 }
  })
}

const timeout_options = ["--idle-timeout", "--resume-within", "--helper-timeout"]

test "serve refuses a timeout below 1s or above 12h" {
  with_machine(sample, () => {
    option = each(timeout_options)
    refused = run_command("{serve_command} {option} {each("999ms", "721m")}")
    expect refused.exit_code == 2 and refused.stderr.contains(option)
    expect refused.stderr.contains("must be 1s to 12h")
  })
}

test "serve starts with a timeout of 1s, or of 12h" {
  with_daemon(flags: "{each(timeout_options)} {each("1s", "12h")}", () => {
    expect dial("a").stdout.starts_with("continue 1 gsm7\nWelcome\n")
  })
}

test "serve refuses a limit that isn't a price" {
  with_machine(gift_menu(), () => {
    refused = run_command("{serve_command} --gift-limit {each("-1", "1.005", "ten")}")
    expect refused.exit_code == 2 and refused.stderr.contains("--gift-limit")
  })
}
