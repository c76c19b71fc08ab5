// The command line. README.md describes each command.
import cli
import ./menu

// Holds keypad menu sessions for a mobile carrier.
type Command =
  | check(Check)  // check a menu file, and print each of its screens

data Check { menu: cli.File }

Command is cli.Cli
Check is cli.Cli { menu as "--menu FILE" }

fn print_screens(file: Path) {
  for page in menu.load(file).pages { Console.print("{page.screen.text}\n") }
}

fn main() {
  match cli.read<Command>("menud") {
    :check(options) => print_screens(options.menu.path())
  }
}
