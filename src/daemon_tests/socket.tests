// A gateway that writes to the socket itself.
import json
import net
import streams
import system
import server/scenarios { main_host }
import ../protocol
import ./gateway { press }
import ./machine { with_daemon }

with scenarios

test "requests that are written at once are answered in order, until one is malformed" {
  requests = [
    `{"type":"dial","phone":"251911000001","call":"a"}`,
    `{"type":"press","phone":"251911000001","screen":1,"key":"2"}`,
    `{"type":"hello"}`,
    `{"type":"press","phone":"251911000001","screen":2,"key":"1"}`,
  ]

  with_daemon(() => {
    replies = main_host().run_function(() => {
      connection = net.connect_at("menud.sock")
      connection.add(requests.join("\n") + "\n")
      var lines = streams.LineReader.new(system.no_limit), read = List<protocol.Reply>()
      while connection.next_line(edit lines) {
        read.push(json.decode<protocol.Reply>(lines.line()))
      }

      read
    })

    expect replies is [:display(first), :display(second), :invalid(_)]
      and first.screen == 1
      and second.screen == 2
      and second.text == "Voice\n1. Daily 20 min 5 Br\n2. Weekly 100 min 25 Br\n0. Back"
    expect press(2, "2").stdout == "continue 3 gsm7\nWeekly 100 min\nPrice 25 Br\n1. Buy\n0. Back\n"
  })
}
