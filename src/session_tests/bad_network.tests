// Generated runs in which requests are repeated and delayed, while menus are reloaded and time
// passes.
import random
import ../drawn_menu { DrawnMenu, first_word }
import ../ledger
import ../page { Price }
import ../sessions {
  Answer, Context, Handset, Keypress, State, context_with, empty_state, over_limit_screen, phone,
  remembered_call_count, withdrawn_screen,
}
import ../test_menus { english_sample, gift_helper, gift_menu, load }
import ../words { Language }

// The customer in this test knows only the text on their screen.
test "on a bad network, what's bought is just what the customer read and confirmed" (seed: u32) {
  menus = [
    load(english_sample),
    load(english_sample.replace(": 5,", ": 6,")),
    load(english_sample.replace("100", "200")),
  ]

  var handset = Handset.new(), rng = random.new(seed)
  var text = handset.dial(), sent = List<Keypress>(), confirmed = List<Text>()
  for _ in 0..200 {
    match rng.below(12) {
      0 => handset.context.menu = menus[rng.below(3)]
      1 => {
        handset.context.now += 1m * rng.below(8)
        text = handset.dial()
      }
      2 => for number in handset.state.ledger.purchases.all().keys() {
        _ = handset.state.ledger.launch(number, handset.context.now)
        handset.state.ledger.end(number, :bought, handset.context.now)
      }
      3 => _ = handset.dial_as(max(1, handset.calls - rng.below(remembered_call_count)))
      4 => for earlier in sent { _ = handset.press_on(earlier.screen, earlier.key) }
      else => {
        key = ["1", "1", "1", "2", "9", "0"][rng.below(6)]
        if key == "1" and text.strip_suffix("\n1. Buy\n0. Back") is some(offer) {
          confirmed.push(offer)
        }

        sent.push(Keypress { screen: handset.screen, key })
        text = handset.press(key)
      }
    }
  }

  offers = handset.state.ledger.purchases.all().values().map(row => copy row.offer)
  expect offers.map(offer => "{offer.label}\nPrice {offer.price} Br".replace(".00", ""))
    == confirmed
}

// One of several customers, who each know only the text on their own screen.
type Customer {
  phone: Text,
  calls: Int = 0,
  screen: Int? = none,  // This is none once the call has ended.
  text: Text = "",
  shown_at: Moment = Moment.epoch(),
  chosen_language: Language? = none,
  sent: List<Keypress> = [],
  confirmed: List<Text> = [],
}

// Every request is sent twice, as when its reply is lost.
fn Customer.dial(edit self, edit state: State, context: Context, keys: Str = "") {
  @calls += 1
  answer = state.dial(@phone, "call-{@calls}", context, keys)
  expect state.dial(@phone, "call-{@calls}", context, keys) == answer
  @read(answer, context.now)
}

fn Customer.send(edit self, key: Str, screen: Int, edit state: State, context: Context) -> Answer {
  press = Keypress { screen, key }
  answer = state.press(@phone, press, context)
  expect state.press(@phone, press, context) == answer
  @sent.push(press)
  @read(answer, context.now)
  answer
}

fn Customer.read(edit self, answer: Answer, now: Moment) {
  expect answer is not :stale
  @screen = none
  if answer is :show(screen, page) {
    (@screen, @text, @shown_at) = (some(screen), copy page.screen.text, now)
  }
}

// Presses a key, and checks what happens against the line that had that digit.
fn Customer.press(edit self, key: Str, edit state: State, context: Context, drawn: DrawnMenu) {
  screen = @screen else return @dial(edit state, context)
  before = copy @text
  is_late = context.now >= @shown_at + 1m
  answer = @send(key, screen, edit state, context)
  expect (answer is :expired) == is_late
  if is_late { return }

  label = before.lines().filter_map(line => line.strip_prefix("{key}. ")).first() else ""
  expect (answer is :receipt(_)) == (label is "Buy" | "ግዛ")
  if answer is :receipt(_) { return @confirmed.push(before.lines()[..2].join("\n")) }
  if label is "" | "Continue" | "ቀጥል" or key is "9" | "0" { return }

  id = first_word(label)
  if Language.from_name(id) is some(language) { @chosen_language = language }
  is_amharic = (@chosen_language else drawn.file.default_language) is :am
  if id is "am" | "en" {
    expect first_word(@text) == if is_amharic { "ሰላም" } else { "Hello" }
  } else if drawn_menu.flatten(drawn.file.items).any(item => item.id() == id) {
    expect first_word(@text) == id and @text.ends_with(if is_amharic { "ተመለስ" } else { "Back" })
  } else {
    expect @text.starts_with(if is_amharic { "ይህ ምርጫ አሁን" } else { "That choice is no longer" })
  }
}

fn Customer.check_purchases(self, state: State) {
  offers = state.ledger.purchases.all()
    .values()
    .filter(row => row.phone == @phone)
    .map(row => copy row.offer)
  expect offers.size == @confirmed.size
  for at, offer in offers {
    price = "{offer.price}".replace(".00", "")
    expect ["{offer.label}\nPrice {price} Br", "{offer.label}\nዋጋ {price} ብር"].has(@confirmed[at])
    expect offer.product == first_word(offer.label) and offer.helper == "sell-{offer.product}"
  }
}

test "on a bad network, several customers in both languages each get what their screens said" (
  seed: u32,
) {
  var rng = random.new(seed), state = empty_state()
  var drawn = drawn_menu.draw(edit rng)
  var context = context_with(drawn.loaded)
  var customers = List.filled_by(3, i => Customer { phone: "25191100000{i}" })
  for _ in 0..300 {
    overheard = copy customers[rng.below(3)].sent
    edit customer = customers[rng.below(3)]
    match rng.below(24) {
      0 => {
        drawn = drawn_menu.draw(edit rng)
        context.menu = drawn.loaded
      }
      1 => {
        context.now += [20s, 20s, 1m, 6m][rng.below(4)]
        _ = state.forget_sessions(context.now - 5m)
      }
      2 => customer.dial(edit state, context)
      3 | 4 => for number in state.ledger.purchases.all().keys() {
        _ = state.ledger.launch(number, context.now)
        state.ledger.end(number, :bought, context.now)
      }
      // Old keypresses arrive late, and may even be another phone's.
      5 => for earlier in overheard { _ = state.press(customer.phone, earlier, context) }
      else => customer.press(
        ["1", "1", "1", "2", "3", "4", "9", "9", "0"][rng.below(9)],
        edit state,
        context,
        drawn,
      )
    }
  }

  for customer in customers { customer.check_purchases(state) }
}

// A gift as its giver remembers it.
type SentGift { number: Int, payer: Text, at: Moment, price: Price, is_uncharged: Bool = false }

fn cost_of(gifts: [SentGift], payer: Str, from: Moment, to: Moment) -> page.Birr {
  gifts
    .filter(gift => gift.payer == payer and from <= gift.at <= to and not gift.is_uncharged)
    .sum(gift => gift.price)
}

// Presses a key at one of a gift's screens, and checks what happens against that screen's text.
fn Customer.press_in_gift(
  edit self,
  key: Str,
  edit gifts: List<SentGift>,
  edit state: State,
  context: Context,
) {
  screen = @screen else return @dial(edit state, context)
  before = copy @text
  purchases = state.ledger.purchases.size()
  answer = @send(key, screen, edit state, context)
  if answer is :expired { return }

  if key == "1" and before.lines() is [_, for_line, price_line, "1. Send", _] {
    price =
      page.Birr.read(price_line.trim_prefix("Price ").trim_suffix(" Br")) else panic("it's a price")
    if cost_of(gifts, @phone, context.now - 24h, context.now) + price > context.limits.gift_limit {
      expect @text == over_limit_screen and state.ledger.purchases.size() == purchases
      return
    }

    made = state.ledger.purchases.get(screen) else panic("Send is a purchase")
    expect made.arguments()[1..] == [@phone, "day", "{price}", for_line.replace("For 0", "251")]
    expect made.offer.helper == gift_helper
    gifts.push(SentGift { number: screen, payer: @phone, at: context.now, price })
  } else if key == "1" and before.contains("1. Buy") {
    expect state.ledger.purchases.get(screen) is some(own) and own.arguments().size == 4
  } else {
    expect state.ledger.purchases.size() == purchases
  }

  if before.contains("\nEnter ") {
    next_line = match key {
      _ if key == "0" or key == "0{@phone[3..]}" => "Price "
      _ if key.size == 10 => "For {key}"
      else => "Enter a number like"
    }

    is_offered = context.menu.pages.any(shown => shown.screen.text.contains("2. Gift"))
    expect if is_offered or next_line == "Price " {
      @text.starts_with("Daily\n{next_line}")
    } else {
      @text == withdrawn_screen
    }
  }
}

// Returns a key that mostly leads toward Send.
fn Customer.choose_key(self, edit rng: random.Rng) -> Text {
  number = "091100000{rng.below(4)}"
  if rng.below(5) == 0 { return ["0", "1", "2", "", number][rng.below(5)] }
  if @text.contains("\nEnter ") { return number }
  if @text.contains("2. Gift") { "2" } else if @text.contains("\n1. ") { "1" } else { "0" }
}

test "on a bad network, givers send just what their screens said, and all that the limit allows" (
  seed: u32,
) {
  menus = [
    load(gift_menu()),
    load(gift_menu(price: 2.50)),
    load(gift_menu(price: 7.51)),
    load(gift_menu(can_be_given: false)),
  ]

  outcomes = [
    ledger.Outcome.bought,
    :unconfirmed,
    :no_balance,
    :declined,
    :not_started,
    :cannot_receive,
  ]
  var rng = random.new(seed), state = empty_state(), context = context_with(menus[0])
  var customers = List.filled_by(2, i => Customer { phone: "25191100000{i}" })
  var gifts = List<SentGift>()
  context.limits.gift_limit = 10
  for _ in 0..500 {
    edit customer = customers[rng.below(2)]
    match rng.below(30) {
      0 => context.menu = menus[rng.below(4)]
      1 => {
        context.now += [1ms, 20s, 2m, 12h, 12h][rng.below(5)]
        _ = state.ledger.sweep(30s, context.now)
        _ = state.forget_sessions(context.now - 5m)
      }
      2 => customer.dial(edit state, context)
      3 => for earlier in customer.sent { _ = state.press(customer.phone, earlier, context) }
      4..=9 => for number in state.ledger.purchases.all().keys() {
        if state.ledger.launch(number, context.now) is none { continue }
        state.ledger.end(number, outcomes[rng.below([2, 6][rng.below(2)])], context.now)
      }
      10 => {
        purchases = state.ledger.purchases.size()
        customer.dial(edit state, context, "1*2*091100000{rng.below(4)}*1")
        expect state.ledger.purchases.size() == purchases
      }
      else => customer.press_in_gift(customer.choose_key(edit rng), edit gifts, edit state, context)
    }

    // The ledger forgets, but its customers remember which gifts they were told had cost nothing.
    for edit gift in gifts {
      status = state.ledger.purchases.get(gift.number)?.status else continue
      gift.is_uncharged = status is :ended(outcome) and outcome is not :bought | :unconfirmed
    }
  }

  for gift in gifts {
    expect cost_of(gifts, gift.payer, gift.at, gift.at + 24h) <= 10
  }
}
