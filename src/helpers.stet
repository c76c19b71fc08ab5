// Runs the helper command of each queued purchase.
import error
import exec
import tasks
import server/rules
import server/saved_state
import ./ledger { Outcome, Purchase }
import ./sessions { State, database }

const max_running = 64

// A purchase is normally announced. This finds one whose request ended just after it was saved.
const poll_interval = 10s

const save_retry_interval = 500ms

// Once its helpers have ended, a shutdown tries this many times to save an outcome.
const max_last_tries = 6

const purchase_queued = tasks.Notify.new()
const purchase_ended = tasks.Notify.new()

// Counts the helpers that are running, so that `save_outcome` can tell when it alone is holding up
// a shutdown.
shared port RunningHelpers = Tally { add, is_zero }
type Tally { count: Int = 0 }

fn Tally.add(edit self, change: Int) { @count += change }

fn Tally.is_zero(self) -> Bool { @count == 0 }

pub data Helpers { folder: Path, timeout: Duration }

// A launched purchase that's older than this has no helper left to end it. The extra time is for
// stopping a helper and saving its outcome.
pub fn Helpers.max_run_time(self) -> Duration { @timeout + 15s }

// Tells a worker about a purchase, and gives it a short time to end.
pub fn wait_for(number: Int, timeout: Duration) {
  purchase_queued.wake_one()
  _ = purchase_ended.derive(number)
    .wait_until(timeout, () => not database.state().ledger.is_pending(number))
}

// Works until it's canceled, and then lets the running helpers finish.
pub fn Helpers.keep_running(self) {
  with RunningHelpers = Tally {} { tasks.each_index(max_running, _ => @work()) }
}

fn Helpers.work(self) {
  while not tasks.is_canceled() {
    has_work = purchase_queued.wait_until(poll_interval, () => {
      database.state().ledger.next_in_line(Clock.now()) is not none
    })

    if not has_work or tasks.is_canceled() { continue }
    @process_next() catch e {
      Log.line("couldn't save a purchase: {e}")
      _ = tasks.sleep(1s)
    }
  }
}

// The launch is on disk before the helper starts. So a crash may leave a purchase unconfirmed, but
// can't have it run again.
fn Helpers.process_next(self) {
  claim before Helpers.run(_, purchase) {
    last save_launch returned saved and saved is some((_, launched)) and launched == purchase
  }

  claim exec.run.calls.size <= 1

  // The outcome that's saved is this helper's, for the purchase that was launched.
  claim before ledger.Ledger.end(_, number, outcome, _) {
    (any save_launch() returned saved { saved is some((launched, _)) and launched == number })
      and any Helpers.run(_, _) returned reported { reported == outcome }
  }

  (number, purchase) = tasks.uncanceled(forever, () => save_launch()) else return
  RunningHelpers.add(1)
  outcome = tasks.uncanceled(forever, () => @run(purchase))
  RunningHelpers.add(-1)
  Log.line("purchase {purchase.reference} of {purchase.offer.product}: {outcome}")
  save_outcome(number, outcome)
  purchase_ended.derive(number).wake_all()
}

// Nothing else knows the outcome, so this retries for as long as the daemon runs. A shutdown has to
// wait for the running helpers anyway, so the last tries only begin once they have all ended.
fn save_outcome(number: Int, outcome: Outcome) {
  var last_tries = 0
  while try_to_save(number, outcome) is some(problem) {
    if tasks.is_canceled() and RunningHelpers.is_zero() { last_tries += 1 }
    if last_tries == max_last_tries { fail problem }
    _ = tasks.uncanceled(forever, () => tasks.sleep(save_retry_interval))
  }
}

// Returns what went wrong, or none once the outcome is on disk.
fn try_to_save(number: Int, outcome: Outcome) -> error.Error? {
  tasks.uncanceled(forever, () => database.change(rules.no_caller(), (state, tx) => {
    tx.allow_when_full()
    state.ledger.end(number, outcome, tx.now)
  })) catch e {
    return e
  }

  none
}

fn save_launch() -> (Int, Purchase)? {
  // It makes one change, and returns that change's result once it's saved.
  claim saved_state.Database.change.calls.size <= 1
  claim if succeeds {
    any saved_state.Database<State>.change<(Int, Purchase)?>(_, _) returned saved {
      saved == result
    }
  }

  database.change(rules.no_caller(), (state, tx) => {
    // That change found this purchase queued, left it launched, and wasn't discarded.
    claim if succeeds and result is some((number, launched)) {
      (old state).ledger.purchases.row(number) is some(queued)
        and queued.status is :queued
        and launched == Purchase { ..queued, status: :launched, since: tx.now }
        and state.ledger.purchases.row(number) == launched
    }

    claim if tx.saves_nothing() { (old tx).saves_nothing() }

    number = try state.ledger.next_in_line(tx.now)
    some((number, try state.ledger.launch(number, tx.now)))
  })
}

fn Helpers.run(self, purchase: Purchase) -> Outcome {
  // A helper is told this purchase's phone, bundle, price and any recipient. An empty command never
  // starts.
  claim before exec.run(command, _, _, _, _, _) {
    words = command.words()
    command.encoded() == ""
      or (words.size == (if purchase.offer.recipient is none { 5 } else { 6 })
        and words[1] == purchase.reference
        and words[2] == purchase.phone
        and words[3] == purchase.offer.product
        and words[4] == purchase.offer.price.text()
        and (if purchase.offer.recipient is some(number) { words[5] == number } else { true }))
  }

  program: Path = "{@folder}/{purchase.offer.helper}"
  command = exec.any_program(program.display(), purchase.arguments())

  // A helper may be a script, and nothing that it starts may go on to charge after it has ended.
  options = exec.Start { output: :discard, error: :inherit, group: :tree(0s) }
  FileInfo.forget_causes()  // An earlier error mustn't be taken for this start's.
  result = exec.run(command, options, timeout: @timeout) catch e {
    Log.line("purchase {purchase.reference}: {e}")
    e.result
  }

  busy_cause = FileInfo.take_cause(:busy)?.name()
  outcome_of(result.status, busy_cause, is_gift: purchase.offer.recipient is not none)
}

// A customer is only told that they weren't charged if that's certain. A script that breaks halfway
// usually exits with 1 or 2, so those don't count as refusals. `busy_cause` is Linux's own error
// behind a start that failed as busy.
table outcome_of(status: exec.ExitStatus, busy_cause: Str?, is_gift: Bool) -> Outcome {
  :exited(0)                  | _               | _ => :bought
  :exited(200)                | _               | _ => :no_balance
  :exited(201)                | _               | _ => :declined
  :exited(202)                | _               | true => :cannot_receive
  // Linux refused the start, since the file is open for writing or there can be no new process.
  :failed(:busy)              | some("ETXTBSY") | _ => :not_started
  :failed(:busy)              | some("EAGAIN")  | _ => :not_started
  // These starts may have run the helper for a moment. One that times out is busy too.
  :failed(:busy)              | _               | _ => :unconfirmed
  :failed(:canceled)          | _               | _ => :unconfirmed
  :failed(:other)             | _               | _ => :unconfirmed
  :failed(_) or :not_runnable | _               | _ => :not_started
  else => :unconfirmed
}
