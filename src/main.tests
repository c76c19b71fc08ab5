// These tests run the real main on a simulated machine.
import server/scenarios {
  CommandResult, main_host, power_loss, run_command, send_sigterm, start, stored_rows, wait,
  write_file,
}

const sample: [u8] = embed "../sample/menu.json"

const abebe = "251911000001"
const serve_command = "serve --socket menud.sock --menu menu.json --data data"

with scenarios

fn with_daemon(scene: fn()) {
  in_english = sample.replace(`"default_language": "am"`, `"default_language": "en"`)
  scenarios.run(main, autostart: false, files: [("menu.json", in_english)], () => {
    main_host().start_service(serve_command)
    scene()
  })
}

fn cut_power_and_restart() {
  main_host().power_loss()
  main_host().start()
}

fn dial(call: Str, phone: Str = abebe) -> CommandResult {
  run_command("dial --socket menud.sock --phone {phone} --call {call}")
}

fn press(screen: Int, key: Str, phone: Str = abebe) -> CommandResult {
  run_command("press --socket menud.sock --phone {phone} --screen {screen} --key={key}")
}

fn number_of(shown: CommandResult) -> Int {
  shown.stdout.words().get(1)?.to_int() else panic("the call isn't continuing: {shown}")
}

// Presses each of the keys, which have spaces between them, and returns the last screen.
fn follow(first: CommandResult, keys: Str, phone: Str = abebe) -> CommandResult {
  var shown = copy first
  for key in keys.words() { shown = press(number_of(shown), key, phone) }
  shown
}

test "check prints a menu's screens, or its mistake" {
  scenarios.run(main, autostart: false, files: [("menu.json", sample)], () => {
    expect run_command("check --menu menu.json").stdout.contains("Welcome\n1. Internet\n2. Voice\n")

    write_file("menu.json", sample.replace("day-20min", "help"))
    expect run_command("check --menu menu.json")
      == CommandResult { exit_code: 1, stderr: "error: two items have the id help\n" }
  })
}

test "the gateway's commands print one screen each" {
  with_daemon(() => {
    expect dial("a").stdout
      == "continue 1 gsm7\nWelcome\n1. Internet\n2. Voice\n3. Help\n4. Language\n"
    expect press(1, "4").stdout == "continue 2 ucs2\nLanguage\n1. አማርኛ\n2. English\n0. Back\n"
    expect press(1, "2")
      == CommandResult { exit_code: 3, stderr: "menud: the session has moved past this request\n" }
    expect press(2, each("--help", "''", "--socket=x")).stdout
      .starts_with("continue 3 ucs2\nLanguage")
    expect dial("b", phone: "0911000001").exit_code == 2
    main_host().send_sigterm()
    expect main_host().take_service_exit_codes() == [0]
    expect dial("b").exit_code == 1
  })
}

test "a session outlasts a power cut" {
  with_daemon(() => {
    shown = follow(dial("a"), "2")
    cut_power_and_restart()
    expect press(1, "2") == shown
    expect follow(shown, "1").stdout.contains("Daily 20 min\nPrice 5 Br")
  })
}

test "a silent session expires, and is later forgotten" {
  with_daemon(() => {
    timed_out = "end - gsm7\nThe session timed out. Please dial again.\n"
    _ = dial("a")
    wait(1m)
    expect press(1, "1").stdout == timed_out and stored_rows("sessions").size == 1
    wait(5m)
    expect press(1, "1").stdout == timed_out and stored_rows("sessions").is_empty()
    expect number_of(dial("a")) == 2
  })
}
