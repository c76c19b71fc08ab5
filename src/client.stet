// The commands that call a running daemon.
import error
import io
import json
import net
import streams
import system
import tasks
import ./protocol { Reply, Request }

const reply_timeout = 10s

// Sends the request, prints the reply and returns the exit code.
pub fn run(socket: Path, request: Request) -> u8 {
  match ask(socket, request) {
    :display(display) => {
      next = if display.screen is some(number) { "continue {number}" } else { "end -" }
      Console.print("{next} {display.encoding.name}\n{display.text}")
      0
    }
    :purchases(purchases) => {
      for row in purchases.rows { Console.print(row.join(" ")) }
      0
    }
    :try_again => io.report(1, "menud: the daemon couldn't answer, so send the request again")
    :invalid(problem) => io.report(2, "menud: {problem.message}")
    :stale => io.report(3, "menud: the session has moved past this request")
  }
}

fn ask(socket: Path, request: Request) -> Reply {
  tasks.limit_waits(reply_timeout, () => {
    connection = net.connect_at(socket)
    connection.add("{json.encode(request)}\n")
    var lines = streams.LineReader.new(system.no_limit)
    if not connection.next_line(edit lines) { fail error.other("the daemon didn't answer") }
    json.decode<Reply>(lines.line())
  })
}
