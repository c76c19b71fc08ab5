// What a redial shows. places.tests has which page of a list or a text it finds.
import ../sessions {
  Handset, after_pressing, number_screen, remembered_call_count, send_screen, voice_screen,
}
import ../test_menus { english_sample, gift_menu }

test "a customer who redials can continue, even if they're cut off again" {
  var handset = after_pressing("1 9")
  for _ in 0..2 {
    handset.context.now += 5m - 1ms
    expect handset.dial() == "Continue where you left off?\n1. Continue\n0. Main menu"
  }

  expect handset.press("1").starts_with("Internet\n1. Monthly 50GB")
}

test "a late redial starts at the main menu" {
  var handset = after_pressing("1 9")
  handset.context.now += 5m
  expect handset.dial().starts_with("Welcome")
}

test "resuming after a reload shows the new price, or that the bundle is gone" {
  var handset = after_pressing("1 2")
  handset.reload(english_sample.replace("17.50", "99"))
  _ = handset.dial()
  expect handset.press("1") == "Daily 500MB\nPrice 99 Br\n1. Buy\n0. Back"

  handset.reload(english_sample.replace("500mb", "600mb"))
  _ = handset.dial()
  expect handset.press("1") == "That choice is no longer offered.\n0. Main menu"
}

test "resuming shows the first number screen, or the Send screen with its recipient" {
  (keys, resumed) =
    each(("1 2", number_screen), ("1 2 x", number_screen), ("1 2 0911000002", send_screen))
  var handset = after_pressing(keys, gift_menu())
  for _ in 0..each(1, 2) { _ = handset.dial() }
  expect handset.press("0911000003").starts_with("Continue where you left off?")
  expect handset.press("1") == resumed and handset.orders().is_empty()
}

test "a dial string's screen expires like any other, and can then be resumed" {
  var handset = Handset.new()
  _ = handset.dial("2")
  handset.context.now += 1m
  expect handset.press("1") == "(expired)" and handset.dial_as(1, "2") == "(expired)"
  expect handset.dial().starts_with("Continue") and handset.press("1") == voice_screen
}

test "a Buy that was delayed past a redial doesn't add to the resumed one" {
  var handset = after_pressing("1 1")
  cut_off_at = handset.screen
  _ = handset.dial()
  expect handset.press_on(cut_off_at, "1") == "(stale)" and handset.dial_as(1) == "(stale)"
  _ = handset.press("1 1")
  expect handset.press_on(cut_off_at, "1") == "(stale)"
  expect handset.bought() == ["day-100mb 5.00"]
}

test "a dial that's repeated after it's forgotten interrupts the call, and buys nothing" {
  var handset = after_pressing("1 1")
  for _ in 0..remembered_call_count { _ = handset.dial() }
  expect handset.press("1").contains("1. Buy") and handset.dial_as(2) == "(stale)"
  offered_on = handset.screen
  expect handset.dial_as(1).starts_with("Continue where you left off?")
  expect handset.press_on(offered_on, "1") == "(stale)" and handset.bought().is_empty()
}

test "a redial after Buy tells how the purchase went, and doesn't offer it again" {
  var handset = after_pressing("1 1 1")
  expect handset.dial() == "Daily 100MB\nIn progress. Dial again for the result."
  _ = handset.state.ledger.launch(handset.screen, handset.context.now)
  handset.state.ledger.end(handset.screen, :bought, handset.context.now)
  expect handset.dial() == "Your last purchase:\nDaily 100MB\nPurchase complete.\n0. Main menu"
  expect handset.press("1 1 0").starts_with("Welcome") and handset.bought().size == 1
}

test "the time to resume counts from when a purchase ends" {
  var handset = after_pressing("1 1 1")
  handset.context.now += 1h
  _ = handset.state.ledger.launch(3, handset.context.now)
  expect not handset.state.forget_sessions(handset.context.now)
  handset.state.ledger.end(3, :bought, handset.context.now)

  (delay, first_line) = each((5m - 1ms, "Your last purchase:"), (5m, "Welcome"))
  handset.context.now += delay
  if each(true, false) { _ = handset.state.forget_sessions(handset.context.now - 5m) }
  expect handset.dial().lines()[0] == first_line
}
