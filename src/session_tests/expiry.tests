// Silent sessions expire, and are later forgotten.
import ../ledger
import ../sessions { Handset, Keypress, after_pressing, phone }

test "a session expires after a minute of silence, and no sooner" {
  var handset = after_pressing("1")
  handset.context.now += 1m - 1ms
  expect handset.press("1").contains("1. Buy")
  handset.context.now += 1m
  expect handset.press("1") == "(expired)" and handset.bought().is_empty()
}

// Another phone dials, and presses these keys.
fn Handset.serve_another(edit self, other: Str, keys: Str) {
  _ = @state.dial(other, "call-1", @context)
  for key in keys.words() {
    _ = @state.press(other, Keypress { screen: @state.last_screen, key }, @context)
  }
}

test "a silent session is forgotten, however many older ones are kept for their purchases" {
  var handset = Handset.new()
  for index in 0..ledger.sweep_batch { handset.serve_another("2512{index}", "1 1 1") }
  handset.context.now += 1s
  _ = handset.dial()
  while handset.state.forget_sessions(handset.context.now + 1s) {}
  expect handset.state.sessions.get(phone) is none
  expect handset.state.sessions.all().count() == ledger.sweep_batch
}

test "sweeping until there are no more leaves just the sessions that are recent or buying" (
  is_buying: List<Bool>,
  old_count: u8,
) {
  var handset = Handset.new()
  (batch, time) = (each(1, 2, 3), handset.context.now + 1s * Int(old_count) + 500ms)
  for index, buys in is_buying {
    handset.context.now += 1s
    handset.serve_another("2512{index}", if buys { "1 1 1" } else { "1" })
  }

  var left = is_buying.size
  while handset.state.forget_sessions(time, batch) {
    expect left - batch <= handset.state.sessions.all().count() < left
    left = handset.state.sessions.all().count()
  }

  for index, buys in is_buying {
    expect (handset.state.sessions.get("2512{index}") is not none) == (buys or index >= old_count)
  }
}
