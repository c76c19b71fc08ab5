// The command line. README.md describes each command.
import cli
import system
import ./client
import ./daemon
import ./helpers { Helpers }
import ./limits { Limits, Timeout }
import ./menu
import ./protocol { CallId, DialString, Phone }

// There is no way to start a helper but the one that first saves its launch.
claim never uses programs except [helpers.Helpers.process_next]

// Holds keypad menu sessions for a mobile carrier.
type Command =
  | serve(Serve, Limits)      // run the daemon
  | dial(Dial)                // begin a call, and print its first screen
  | press(Press)              // answer a screen, and print the next
  | unconfirmed(Unconfirmed)  // list the purchases that may or may not have been charged
  | check(Check)              // check a menu file, and print each of its screens

data Serve {
  socket: cli.File,
  menu: cli.File,
  data: cli.File,                 // the folder to keep sessions and purchases in
  helpers: cli.File,              // the folder of the commands that make purchases
  helper_timeout: Timeout = 30s,  // how long one of those may run
}

data Dial {
  socket: cli.File,
  phone: Phone,
  call: CallId,        // the gateway's id for this call
  keys: cli.AnyText?,  // the keys that were dialed after the service's code, such as 1*9*9*3
}

data Press {
  socket: cli.File,
  phone: Phone,
  screen: Int,  // the number of the screen that the customer is answering
  key: Text,    // what they typed
}

data Unconfirmed { socket: cli.File }
data Check { menu: cli.File }

Command is cli.Cli

Serve is cli.Cli { data as "--data FOLDER", helpers as "--helpers FOLDER" }

Dial is cli.Cli
Press is cli.Cli
Unconfirmed is cli.Cli
Check is cli.Cli

fn serve(options: Serve, limits: Limits) -> u8 {
  system.private_file_modes()  // The data has phone numbers in it.
  runner = Helpers { folder: options.helpers.path(), timeout: options.helper_timeout }
  daemon.serve(options.socket.path(), options.menu.path(), options.data.path(), runner, limits)
  0
}

fn begin_call(options: Dial) -> u8 {
  var request = protocol.Dial { phone: options.phone, call: options.call }
  if options.keys is some(typed) {
    request.keys = DialString.of(typed.text())
    if request.keys is none {
      limit = protocol.max_dial_string_bytes
      return cli.report(cli.invalid("menud", "--keys must be at most {limit} bytes"))
    }
  }

  client.run(options.socket.path(), :dial(request))
}

fn print_screens(file: Path) -> u8 {
  for page in menu.load(file).pages { Console.print("{page.screen.text}\n") }
  0
}

fn main() -> u8 {
  match cli.read<Command>("menud") {
    :serve(options, limits) => serve(options, limits)
    :dial(options) => begin_call(options)
    :press(Press { socket, phone, screen, key }) => {
      client.run(socket.path(), :press(protocol.Press { phone, screen, key }))
    }
    :unconfirmed(options) => client.run(options.socket.path(), :unconfirmed)
    :check(options) => print_screens(options.menu.path())
  }
}
