// A gift's number and Send screens.
import ../sessions {
  after_pressing, buy_screen, number_screen, over_limit_screen, send_screen, withdrawn_screen,
}
import ../test_menus { gift_menu }

const second_number_screen = "Daily\nEnter a number like 09xxxxxxxx.\n0. Back"

test "either number screen takes a number in any of its spellings" {
  var handset = after_pressing(each("1 2", "1 2 x"), gift_menu())
  expect handset.press(each("0911000002", "911000002", "251911000002", "+251911000002"))
    == send_screen
  expect handset.press("0 0711000002") == send_screen.replace("0911", "0711")
  expect handset.orders().is_empty()
}

test "an answer that's no number asks again, and isn't taken for a choice" {
  var handset = after_pressing(each("1 2", "1 2 x"), gift_menu())
  key = each(
    "1",
    "2",
    "9",
    "00",
    "091100000",
    "09110000022",
    "0811000002",
    "2510911000002",
    "+911000002",
    "0911 000002",
    "",
  )
  expect handset.press_on(handset.screen, key) == second_number_screen
  expect handset.orders().is_empty()
}

test "0 and the caller's own number lead to the Buy screen" {
  var handset = after_pressing(each("1 2", "1 2 x"), gift_menu())
  expect handset.press(each("0", "0911000001", "911000001", "+251911000001")) == buy_screen
  _ = handset.press("1")
  expect handset.orders() == ["buy-bundle day 5.00"]
}

test "a Send screen keeps its recipient until the customer goes back" {
  var handset = after_pressing("1 2 x 0911000002", gift_menu())
  expect handset.press(each("0911000003", "0911000001", "2", "9")) == send_screen
  expect handset.press("0") == number_screen
  expect handset.press("0911000003 1")
    == "Daily\nFor 0911000003\nIn progress. Dial again for the result."
  expect handset.orders() == ["gift-bundle day 5.00 251911000003"]
}

test "once a reload removes a gift, each step to one of its screens says so" {
  (before, after) = each(
    ("1", "2"),
    ("1 2", "x"),
    ("1 2", "0911000002"),
    ("1 2 0911000002", "0"),
    ("1 2 0911000002", "7"),
  )
  var handset = after_pressing(before, gift_menu())
  handset.reload(each(gift_menu(can_be_given: false), gift_menu(id: "night")))
  expect handset.press(after) == withdrawn_screen
  expect handset.press(each("1", "0911000002", "0911000001")) == withdrawn_screen
  _ = handset.dial()
  expect handset.press("1") == withdrawn_screen
  expect handset.press("0").starts_with("Welcome") and handset.orders().is_empty()
}

test "a number screen still leads back to a bundle that has lost its gift helper" {
  var handset = after_pressing("1 2", gift_menu())
  handset.reload(gift_menu(can_be_given: false))
  expect handset.press(each("0", "0911000001")) == "Daily\nPrice 5 Br\n1. Buy\n0. Back"
}

test "a screen that says a gift is gone takes no number, though the gift comes back" {
  var handset = after_pressing("1", gift_menu())
  handset.reload(gift_menu(can_be_given: false))
  expect handset.press("2") == withdrawn_screen
  handset.reload(gift_menu())
  expect handset.press("0911000002") == number_screen
}

test "a Send that's over the limit buys nothing, however it's repeated or resumed" {
  var handset = after_pressing("1 2 0911000002", gift_menu())
  handset.context.limits.gift_limit = 4.99
  sent_on = handset.screen
  expect handset.press("1") == over_limit_screen

  handset.context.limits.gift_limit = 5
  expect handset.press_on(sent_on, "1") == over_limit_screen
  expect handset.press("1") == over_limit_screen
  expect (if each(true, false) { handset.dial() } else { handset.press("0") }).starts_with(
    "Welcome"
  )
  expect handset.orders().is_empty()
}
