// Starts the daemon, and runs its background work.
import error
import net
import tasks
import server/listener
import server/rules
import server/saved_state
import ./menu
import ./requests { CurrentMenu, Menus, Timeouts }
import ./sessions { database }

const sweep_interval = 5s

pub fn serve(socket: Path, menu_file: Path, data: Path, timeouts: Timeouts) {
  first_menu = CurrentMenu { loaded: Frozen.of(menu.load(menu_file)) }
  with saved_state.Store = database.open_in(data), Menus = take first_menu {
    has_listened = database.upkeep().run(
      () => listener.serve(
        net.socket_at(socket),
        0,
        listener.Options { files_per_connection: 0 },
        _ => Console.line("ready"),
        connection => requests.handle_connection(edit connection, timeouts),
        requests.send_goodbye,
        background: () => keep_sweeping(timeouts),
      )
    )
    if not has_listened { fail error.other("can't listen on the socket") }
  }
}

fn keep_sweeping(timeouts: Timeouts) {
  while tasks.sleep(sweep_interval) is :woke {
    {
      while sweep(timeouts) {}
    } catch e {
      if not tasks.is_canceled() { Log.line("couldn't sweep: {e}") }
    }
  }
}

// Returns whether there may be more to sweep.
fn sweep(timeouts: Timeouts) -> Bool {
  database.change(rules.no_caller(), (state, tx) => {
    tx.allow_when_full()
    state.forget_sessions(tx.now - max(timeouts.idle, timeouts.resume))
  })
}
