// Starts the daemon, and runs its background work.
import cores
import error
import io
import net
import settings
import tasks
import server/listener
import server/rules
import server/saved_state
import ./helpers { Helpers }
import ./limits { Limits }
import ./menu
import ./requests { CurrentMenu, Menus }
import ./sessions { database }

const reload_check_interval = 2s
const sweep_interval = 5s

pub fn serve(socket: Path, menu_file: Path, data: Path, runner: Helpers, limits: Limits) {
  first_menu = CurrentMenu { loaded: Frozen.of(menu.load(menu_file)) }
  with saved_state.Store = database.open_in(data), Menus = take first_menu {
    has_listened = database.upkeep()
      .run(
        () => listener.serve(
          net.socket_at(socket),
          0,
          listener.Options { files_per_connection: 0 },
          _ => Console.line("ready"),
          connection => requests.handle_connection(edit connection, limits),
          requests.send_goodbye,
          background: () => {
            _ = tasks.all(
              () => runner.keep_running(),
              () => keep_reloading(menu_file),
              () => keep_sweeping(runner, limits),
            )
          },
        )
      )
    if not has_listened { fail error.other("can't listen on the socket") }
  }
}

// Reloads the menu at SIGHUP, or when its file changes. A bad file leaves the old menu in use.
fn keep_reloading(menu_file: Path) {
  settings.on_reload(
    [menu_file],
    reload_check_interval,
    _ => {
      text = io.read_text(menu_file)

      // Another thread lays out the pages, so that keypresses don't wait for a large menu.
      cores.compute(() => menu.parse(text)) else fail error.other("the reload was interrupted")
    },
    loaded => Menus.replace(Frozen.of(loaded)),
  )
}

fn keep_sweeping(runner: Helpers, limits: Limits) {
  while tasks.sleep(sweep_interval) is :woke {
    {
      while sweep(runner, limits) {}
    } catch e {
      if not tasks.is_canceled() { Log.line("couldn't sweep: {e}") }
    }
  }
}

// Returns whether there may be more to sweep.
fn sweep(runner: Helpers, limits: Limits) -> Bool {
  database.change(rules.no_caller(), (state, tx) => {
    tx.allow_when_full()
    state.ledger.sweep(runner.max_run_time(), tx.now)
      or state.forget_sessions(tx.now - max(limits.idle_timeout, limits.resume_within))
  })
}
