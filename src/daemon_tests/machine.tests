// The tests in this folder run the real main on a simulated machine, with a file for each subject.
// This one starts the daemon there, and changes its menu and helpers. gateway.tests calls it.
import exec { Script }
import server/scenarios { main_host, read_file, wait, write_file }
import ../main { with_machine }
import ../test_menus { buy_helper, english_sample, gift_helper }

with scenarios

pub const serve_command =
  "serve --socket menud.sock --menu menu.json --data data --helpers /helpers"

// A data folder that an earlier version of the program left, and when it did.
pub data SavedData { files: [(Str, [u8])], saved_at: Moment }

// Runs a scene once the daemon has started. Both helpers sell at once, unless the scene sets them.
pub fn with_daemon(
  menu_text: Str = english_sample,
  flags: Str = "",
  data: SavedData? = none,
  scene: fn(),
) {
  with_machine(menu_text, () => {
    if data is some(saved) {
      for (name, contents) in saved.files { write_file("data/{name}", contents) }
      main_host().move_clock(saved.saved_at - Clock.now())
    }

    main_host().start_service("{serve_command} {flags}")
    for name in [buy_helper, gift_helper] { set_helper(name, Script {}) }
    scene()
  })
}

pub fn cut_power_and_restart() {
  main_host().power_loss()
  main_host().start()
}

// Writes the menu file, and waits until the daemon has noticed.
pub fn reload(menu_text: Str) {
  write_file("menu.json", menu_text)
  wait(5s)
}

pub fn edit_menu(before: Str, after: Str) {
  reload((read_file("menu.json") else panic("there's a menu")).replace(before, after))
}

pub fn set_helper(name: Str, script: Script) { Exec.register("/helpers/{name}", script) }

// The ways for a helper to end, and what its customer is then told.
pub table Exit | code: Int | news: Str {
  bought       | 0         | "Purchase complete."
  no_balance   | 200       | "Your balance is too low."
  declined     | 201       | "Purchase failed. You were not charged."
  broken       | 1         | "Not confirmed. Check your balance."
}

// Returns each helper that has run, and what it was told after the reference.
pub fn helper_runs() -> List<Text> { Exec.calls.map(call => "{call[0]} {call[2..].join(" ")}") }
