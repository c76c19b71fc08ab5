// What a key does, even if it's repeated or the menu has been reloaded.
import ../sessions { Handset, Keypress, after_pressing }
import ../test_menus { english_sample }

test "a customer pages to a bundle and buys it" {
  var handset = after_pressing("1 9")
  expect handset.press("1") == "Monthly 50GB\nPrice 1200 Br\n1. Buy\n0. Back"
  expect handset.bought().is_empty()
  expect handset.press("1") == "Monthly 50GB\nIn progress. Dial again for the result."
  expect handset.bought() == ["month-50gb 1200.00"]
}

test "Back returns to the page that the customer came from" {
  var handset = after_pressing("1 9 1")
  expect handset.press("0").starts_with("Internet\n1. Monthly 50GB")
  expect handset.press("0 0").starts_with("Welcome")
}

test "a key that isn't offered shows the page again" {
  var handset = after_pressing("1 1")
  expect handset.press(each("2", "9", "11", "*")) == "Daily 100MB\nPrice 5 Br\n1. Buy\n0. Back"
  expect handset.bought().is_empty()
}

test "a choice of language outlasts the session" {
  var handset = after_pressing("4 1")
  expect handset.state.forget_sessions(handset.context.now + 1ms)
  expect handset.dial().starts_with("እንኳን ደህና መጡ")
}

test "a repeated request gets the same answer, and an older one gets none" {
  var handset = Handset.new()
  expect handset.dial() == handset.dial_as(1) and handset.screen == 1
  for screen in 1..=3 {
    expect handset.press_on(screen, "1") == handset.press_on(screen, "1")
    expect handset.press_on(screen, "2") == "(stale)"
    expect handset.press_on(screen - 1, "1") == "(stale)"
    expect handset.dial_as(1) == "(stale)"
  }

  expect handset.bought() == ["day-100mb 5.00"]
}

test "one phone can't answer another's screen" {
  var handset = after_pressing("1 1")
  _ = handset.state.dial("251911000002", "call-1", handset.context)
  press = Keypress { screen: handset.screen, key: "1" }
  expect handset.state.press("251911000002", press, handset.context) is :stale
}

test "after a reload, a digit doesn't choose what has taken its item's place" {
  var handset = after_pressing("1")
  handset.reload(english_sample.replace("100mb", "200mb"))
  expect handset.press("1") == "That choice is no longer offered.\n0. Main menu"
}

test "after a reload, Buy pays the price that was on the screen" {
  var handset = after_pressing("1 2")
  handset.reload(english_sample.replace("17.50", "99"))
  _ = handset.press("1")
  expect handset.bought() == ["day-500mb 17.50"]
}
