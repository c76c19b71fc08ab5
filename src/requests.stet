// Answers the gateway. A screen is only sent once the change that shows it is on disk.
import json
import net
import server/listener
import server/rules
import ./helpers
import ./limits { Limits }
import ./menu { Menu }
import ./messages
import ./protocol { Display, Problem, Purchases, Reply, Request }
import ./sessions { Answer, Context, Keypress, database }

// The network drops a call whose screen is late, so a slow purchase is shown as in progress.
const receipt_wait = 3s

pub shared port Menus = CurrentMenu { current, replace }
pub type CurrentMenu { pub loaded: Frozen<Menu> }

pub fn CurrentMenu.current(self) -> Frozen<Menu> { @loaded }

pub fn CurrentMenu.replace(edit self, take loaded: Frozen<Menu>) { @loaded = loaded }

pub fn handle_connection(edit connection: listener.Connection, limits: Limits) {
  loop {
    connection.mark_idle()
    line = connection.read_line(protocol.max_request_bytes)
    request = json.decode_strict<Request>(line) catch e {
      return connection.send(line_for(:invalid(Problem { message: "{e}" })))
    }

    reply = respond(request, limits) catch e {
      Log.line("couldn't save a session: {e}")
      Reply.try_again
    }

    connection.send(line_for(reply))
  }
}

pub fn send_goodbye(socket: net.Conn, reason: listener.EndReason) {
  reply: Reply = match reason {
    :full | :draining => :try_again
    :too_long => :invalid(Problem { message: "the request is too long" })
    :idle | :stopped(_) | :closed | :aborted => return
  }

  _ = Net.write(socket, line_for(reply))
}

fn line_for(reply: Reply) -> Text { "{json.encode(reply)}\n" }

fn respond(request: Request, limits: Limits) -> Reply {
  current = Menus.current()
  match request {
    :dial(dial) => {
      answer = database.change(rules.no_caller(), (state, tx) => {
        context = Context { menu: current, limits, now: tx.now }
        state.dial(dial.phone, dial.call, context, dial.keys else "")
      })

      reply_for(answer, dial.phone, current)
    }
    :press(press) => {
      keypress = Keypress { screen: press.screen, key: press.key }
      answer = database.change(rules.no_caller(), (state, tx) => {
        state.press(press.phone, keypress, Context { menu: current, limits, now: tx.now })
      })

      reply_for(answer, press.phone, current)
    }
    :unconfirmed => {
      :purchases(Purchases {
        rows: database.state().ledger.unconfirmed().map(purchase => purchase.arguments()),
      })
    }
  }
}

fn reply_for(answer: Answer, phone: Str, current: Menu) -> Reply {
  // The gateway is sent the page that the session saved, under that page's number.
  claim if answer is :show(number, page) {
    result is :display(sent) and sent.screen == number and sent.text == page.screen.text
  }

  language = database.state().language(phone, current)
  match answer {
    :show(number, page) => :display(Display(number, page.screen))
    :receipt(number) => {
      helpers.wait_for(number, receipt_wait)
      :display(Display(none, database.state().draw(:receipt(number), language, current).screen))
    }
    :expired => :display(Display(none, messages.expired(language).screen))
    :stale => :stale
  }
}
