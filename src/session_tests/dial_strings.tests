// Calls that begin with keys, and how they go on.
import random
import ../drawn_menu
import ../ledger { Status }
import ../sessions {
  Handset, after_pressing, buy_screen, over_limit_screen, send_screen, voice_screen, with_purchase,
}
import ../test_menus { gift_menu, load, sample }
import ../words { Language }

test "a dial string takes the place of the offer to resume, even if no key can be followed" {
  var handset = after_pressing("1 9")
  if each(true, false) { _ = handset.dial() }
  (keys, shown, redialed) = each(("2", "Voice", "Continue"), ("8*2", "Welcome", "Welcome"))
  expect handset.dial(keys).starts_with(shown) and handset.dial().starts_with(redialed)
}

test "a dial string leaves Buy and Send to the customer, who pays the price on that screen" {
  (keys, shown, order) = each(
    ("1*1", buy_screen, "buy-bundle day 5.00"),
    ("1*2*0911000002*1*1", send_screen, "gift-bundle day 5.00 251911000002"),
  )

  var handset = after_pressing("", gift_menu())
  expect handset.dial(keys) == shown and handset.orders().is_empty()
  handset.reload(gift_menu(price: 6))
  _ = handset.press("1")
  expect handset.orders() == [order]
}

test "a dial string stops at a Send that's over the limit, and the limit still holds there" {
  var handset = after_pressing("", gift_menu())
  handset.context.limits.gift_limit = 4
  expect handset.dial("1*2*0911000002*1*0") == send_screen
  expect handset.press("1") == over_limit_screen
  expect handset.dial("1") == buy_screen and handset.orders().is_empty()
}

test "a dial that tells of a purchase follows none of its keys" {
  (status, told) = each(
    (Status.queued, "Daily 100MB\nIn progress."),
    (:launched, "Daily 100MB\nIn progress."),
    (:ended(:bought), "Your last purchase:"),
    (:ended(:declined), "Your last purchase:"),
  )

  var handset = with_purchase(status)
  for _ in 0..2 { expect handset.dial("4*1*2").starts_with(told) }
  expect handset.chosen_language() is none

  handset.context.now += 5m
  expect handset.dial("2").starts_with(if status is :ended(_) { voice_screen } else { told })
}

test "a dial string is followed once the purchase that redials told of is forgotten" {
  var handset = with_purchase(:ended(:bought))
  handset.context.limits.resume_within = 12h
  for _ in 0..3 {
    handset.context.now += 11h
    expect handset.dial("2").starts_with("Your last purchase:")
  }

  expect handset.state.ledger.sweep(30s, handset.context.now)
  expect handset.dial("2") == voice_screen
}

test "a repeated dial follows none of its keys" {
  var handset = Handset.new()
  expect handset.dial("2") == voice_screen
  expect handset.dial_as(1, each("", "2", "4*1")) == voice_screen and handset.screen == 1
  expect handset.press("0").starts_with("Welcome") and handset.dial_as(1, "4*1") == "(stale)"
  expect handset.chosen_language() is none
}

test "a language is kept just if the string chose it" {
  (keys, greeting) = each(("4*2*7", "Welcome"), ("4*0*2", "እንኳን ደህና መጡ"))
  var handset = Handset.new()
  _ = handset.dial(keys)
  expect handset.state.forget_sessions(handset.context.now + 1ms)
  handset.reload(sample)
  expect handset.dial().starts_with(greeting)
}

fn asks_for_number(screen: Str) -> Bool {
  screen.contains("\nEnter ") or screen.contains("ቁጥር ያስገቡ")
}

// Whether a dial string should follow this key, going by the screen's text alone.
fn is_followed(key: Str, screen: Str) -> Bool {
  label = screen.lines().filter_map(line => line.strip_prefix("{key}. ")).first()
  asks_for_number(screen) or (label is some(word) and word is not "Buy" | "ግዛ" | "Send" | "ላክ")
}

// Returns any key at all now and then, but mostly one that the screen takes.
fn key_at(screen: Str, edit rng: random.Rng) -> Text {
  if asks_for_number(screen) or rng.below(20) == 0 {
    return ["", "0", "1", "7", "9", "0811", "0911000001", "0911000002", "711000003"][rng.below(9)]
  }

  offered = screen.lines().filter(line => line.bytes is [_, '.', ' ', ..])
  if offered.is_empty() { "1" } else { offered[rng.below(offered.size)][..1] }
}

test "a dial string and its keys pressed one at a time lead to one screen, and go on alike" (
  seed: u32,
) {
  var rng = random.new(seed), pressing = Handset.new()
  menus = [
    drawn_menu.draw(edit rng).loaded,
    pressing.context.menu,
    load(gift_menu()),
    load(gift_menu(amharic_letters: 5)),
  ]

  for _ in 0..10 {
    pressing = Handset.new()
    pressing.context.menu = menus[rng.below(4)]
    if rng.below(2) == 0 { pressing.choose_language(Language.all[rng.below(2)]) }

    var dialing = copy pressing, screen = pressing.dial(), keys = List<Text>(), has_stopped = false
    for _ in 0..=rng.below(14) {
      key = key_at(screen, edit rng)
      keys.push(key)
      has_stopped = has_stopped or not is_followed(key, screen)
      if not has_stopped { screen = pressing.press_on(pressing.screen, key) }
    }

    expect dialing.dial(keys.join("*")) == screen and dialing.orders().is_empty()
    for _ in 0..10 {
      if rng.below(8) == 0 { pressing.context.menu = menus[rng.below(4)] }
      pressing.context.now += [1s, 1s, 1s, 1s, 1m - 1ms, 1m, 5m][rng.below(7)]
      dialing.context = pressing.context
      if rng.below(4) == 0 {
        screen = pressing.dial()
        expect dialing.dial() == screen
      } else {
        key = key_at(screen, edit rng)
        screen = pressing.press_on(pressing.screen, key)
        expect dialing.press_on(dialing.screen, key) == screen
      }
    }

    expect dialing.orders() == pressing.orders()
  }
}
