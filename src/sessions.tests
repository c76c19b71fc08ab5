// A handset that calls sessions.stet directly, with no daemon or disk. The tests that use it are in
// src/session_tests/, with a file for each subject.
import ./test_menus { english_sample, load }

pub const phone = "251911000001"

// Screens of the gift menu and the sample that several subjects' tests expect.
pub const buy_screen = "Daily\nPrice 5 Br\n1. Buy\n2. Gift\n0. Back"
pub const number_screen = "Daily\nEnter the recipient's number.\n0. Back"
pub const send_screen = "Daily\nFor 0911000002\nPrice 5 Br\n1. Send\n0. Back"
pub const withdrawn_screen = "That choice is no longer offered.\n0. Main menu"
pub const over_limit_screen = "That is over your daily gift limit.\n0. Main menu"
pub const voice_screen = "Voice\n1. Daily 20 min 5 Br\n2. Weekly 100 min 25 Br\n0. Back"

// The tests in src/session_tests/ can't see sessions.stet's private names.
pub const remembered_call_count = remembered_calls

pub fn empty_state() -> State { State {} }

pub fn context_with(loaded: Frozen<Menu>) -> Context {
  now = Moment.from_seconds(1_800_000_000)
  limits = Limits { idle_timeout: 1m, resume_within: 5m, gift_limit: 1000 }
  Context { menu: loaded, limits, now }
}

// One customer's phone, and the daemon's state.
pub data Handset { state: State = empty_state(), context: Context, calls: Int = 0, screen: Int = 0 }

pub fn Handset.new(menu_text: Str = english_sample) -> Handset {
  Handset { context: context_with(load(menu_text)) }
}

pub fn after_pressing(keys: Str, menu_text: Str = english_sample) -> Handset {
  var handset = Handset.new(menu_text)
  _ = handset.dial()
  _ = handset.press(keys)
  handset
}

// Returns a handset that has confirmed a purchase with these keys, which has reached this status.
pub fn with_purchase(status: Status, keys: Str = "1 1 1") -> Handset {
  var handset = after_pressing(keys)
  if status is not :queued { _ = handset.state.ledger.launch(3, handset.context.now) }
  if status is :ended(outcome) { handset.state.ledger.end(3, outcome, handset.context.now) }
  handset
}

pub fn Handset.reload(edit self, menu_text: Str) { @context.menu = load(menu_text) }

fn Handset.display(edit self, answer: Answer) -> Text {
  match answer {
    :show(screen, page) => {
      @screen = screen
      page.screen.text
    }
    :receipt(number) => @state.draw(:receipt(number), :en, @context.menu).screen.text
    :expired => "(expired)"
    :stale => "(stale)"
  }
}

pub fn Handset.dial_as(edit self, call: Int, keys: Str = "") -> Text {
  @display(@state.dial(phone, "call-{call}", @context, keys))
}

pub fn Handset.dial(edit self, keys: Str = "") -> Text {
  @calls += 1
  @dial_as(@calls, keys)
}

pub fn Handset.press_on(edit self, screen: Int, key: Str) -> Text {
  @display(@state.press(phone, Keypress { screen, key }, @context))
}

// Presses each of the keys, which have spaces between them, and returns the last screen.
pub fn Handset.press(edit self, keys: Str) -> Text {
  var text = ""
  for key in keys.words() { text = @press_on(@screen, key) }
  text
}

pub fn Handset.bought(self) -> List<Text> {
  @state.ledger.purchases.all().values().map(row => "{row.offer.product} {row.offer.price}")
}

// Returns each purchase's helper, and what it's told after the reference and the payer.
pub fn Handset.orders(self) -> List<Text> {
  purchases = @state.ledger.purchases.all().values()
  purchases.map(row => "{row.offer.helper} {row.arguments()[2..].join(" ")}")
}

pub fn Handset.chosen_language(self) -> Language? { @state.languages.get(phone) }

pub fn Handset.choose_language(edit self, language: Language) {
  @state.languages.put(phone, language)
}
