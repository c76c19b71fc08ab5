// Plays the gateway and the operator, for the other tests in this folder.
import json
import net
import streams
import system
import tasks
import server/scenarios { CommandResult, main_host, run_command }
import ../protocol

with scenarios

pub const abebe = "251911000001"
pub const mother = "251911000002"

pub fn dial(call: Str, phone: Str = abebe) -> CommandResult {
  run_command("dial --socket menud.sock --phone {phone} --call {call}")
}

pub fn dial_keys(call: Str, keys: Str, phone: Str = abebe) -> CommandResult {
  run_command("dial --socket menud.sock --phone {phone} --call {call} --keys '{keys}'")
}

pub fn press(screen: Int, key: Str, phone: Str = abebe) -> CommandResult {
  run_command("press --socket menud.sock --phone {phone} --screen {screen} --key={key}")
}

pub fn list_unconfirmed() -> Text { run_command("unconfirmed --socket menud.sock").stdout }

pub fn number_of(shown: CommandResult) -> Int {
  shown.stdout.words().get(1)?.to_int() else panic("the call isn't continuing: {shown}")
}

// Presses each of the keys, which have spaces between them, and returns the last screen.
pub fn follow(first: CommandResult, keys: Str, phone: Str = abebe) -> CommandResult {
  var shown = copy first
  for key in keys.words() { shown = press(number_of(shown), key, phone) }
  shown
}

// Makes a new call, takes Main menu if it's offered, and presses the keys.
pub fn from_main_menu(keys: Str, phone: Str = abebe) -> CommandResult {
  first = dial("call-{Random.below(1 << 60)}", phone)
  follow(first, if first.stdout.contains("0. Main menu") { "0 {keys}" } else { keys }, phone)
}

// Sends the bundle of `gift_menu` to `mother`.
pub fn give(phone: Str = abebe) -> CommandResult { from_main_menu("1 2 0911000002 1", phone) }

pub const gift_receipt = "end - gsm7\nDaily\nFor 0911000002\nPurchase complete.\n"

pub fn is_over_limit(shown: CommandResult) -> Bool {
  shown.stdout.ends_with("gsm7\nThat is over your daily gift limit.\n0. Main menu\n")
}

// Sends a request for each of many phones, over a few connections, and returns their screens.
pub fn ask_for_each(
  count: Size,
  request_for: pure fn(Size) -> protocol.Request,
) -> List<protocol.Display> {
  main_host().run_function(() => {
    batches = tasks.map_index(count.ceil_div(10), batch => {
      connection = net.connect_at("menud.sock")
      var lines = streams.LineReader.new(system.no_limit), shown = List<protocol.Display>()
      for index in batch * 10..min(batch * 10 + 10, count) {
        connection.add("{json.encode(request_for(index))}\n")
        expect connection.next_line(edit lines)
        :display(display) = json.decode<protocol.Reply>(lines.line()) else panic("it has a screen")
        shown.push(display)
      }

      shown
    })

    batches.flat_map(batch => copy batch)
  })
}

pub fn dial_many(count: Size, call: Str) -> List<protocol.Display> {
  ask_for_each(count, index => :dial(protocol.Dial { phone: "2512{index}", call }))
}

// Opens the Send screen for 750 Br, in English, and returns its number.
pub fn offer_large_gift() -> Int { number_of(dial_keys("a", "4*2*1*7*2*0911000002")) }

// Goes from "Your last purchase" to a gift of 480 Br, which is over the limit if the first counts.
pub fn send_second_gift(told: CommandResult) -> CommandResult {
  _ = follow(told, "0")
  follow(dial_keys("c", "1*6*2*0911000002"), "1")
}
