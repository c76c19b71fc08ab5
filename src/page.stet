// A page is a screen together with what each of its digits does. Both are made from one list of
// choices, so they can't disagree.
import server/store
import ./recipient { Recipient }
import ./screen { Screen }
import ./words { Language }

pub type Birr = Decimal(2)
pub type Price = Birr where it >= 0

// All that's needed to buy a bundle, so that a purchase never has to consult the menu.
pub data Offer {
  product: Text,
  label: Text,
  price: Price,
  helper: Text,
  recipient: Recipient? = none,  // who gets it, if it's a gift
}

// A hash of a part of the menu, which tells whether a reload has changed that part.
pub type Fingerprint = u64

// The ids of the entries on each side of one in its list.
pub data Neighbors { earlier: Fingerprint, later: Fingerprint }

// If either side is as it was, no entry has moved from ahead of this one to behind it.
pub fn Neighbors.share_a_side(self, other: Neighbors) -> Bool {
  @earlier == other.earlier or @later == other.later
}

// Where a choice leads. It names items by id, so it outlasts a reload. menu_lookup.stet finds its
// page, and says how a spot differs from a place and a position.
pub type Spot =
  | top
  // the key by which a Menu looks up the page of a list that has this item. The main menu has no
  // id. Only a session that an early version saved leads straight here, since a reload could move
  // the item past entries that the customer hasn't seen
  | entry_key(list: Text?, item: Text)
  // what choosing an item shows. The page is 0, except in a session that an earlier release saved
  | inside(item: Text, page: Int)
  // where More or Back leads in a list, and the place of that page. It's looked up by the item's
  // `entry_key`, unless its neighbors show that this could now skip an entry
  | list_page(list: Text?, item: Text, neighbors: Neighbors)
  // a later page of a text. Its number only means something while the text is unchanged
  | text_page(item: Text, page: Int, edition: Fingerprint)
  // the screen that asks who a bundle is for, and the one that follows an answer that's no number
  | ask_number(item: Text)
  | ask_again(item: Text)
  // the screen that offers to send a bundle to this number
  | send_gift(item: Text, recipient: Recipient)

// Saved sessions know the case by its first name.
pub Spot is store.Row { entry_key as "listing" }

pub fn start_of(list: Text?) -> Spot {
  if list is some(id) { :inside(id, 0) } else { :top }
}

// Returns the first page of the list or the text that this spot is in. A gift's screen is in
// neither, and mustn't give way to the Buy screen, where 1 buys for the caller.
pub fn Spot.first_page(self) -> Spot {
  match self {
    :top => :top
    :entry_key(list, _) | :list_page(list, _, _) => start_of(list)
    :inside(item, _) | :text_page(item, _, _) => :inside(item, 0)
    :ask_number(_) | :ask_again(_) | :send_gift(_, _) => self
  }
}

// Returns the spot to resume at. A customer who redials has no mistake to be reminded of.
pub fn Spot.resumed(self) -> Spot {
  if self is :ask_again(item) { :ask_number(item) } else { self }
}

pub type Action = go(Spot) | speak(Language) | buy(Offer)

pub type Digit = Int where 0 <= it <= 9
pub data Choice { digit: Digit, label: Text, action: Action }

pub type Page {
  pub readonly screen: Screen,
  pub readonly choices: List<Choice>,
  pub readonly gift_of: Text? = none,  // the bundle, if the page asks for its recipient's number
}
  // No digit has two meanings.
  claim has_distinct_digits(@choices)

pub Page is store.Row

fn has_distinct_digits(choices: [Choice]) -> Bool {
  every i in 0..choices.size {
    every j in 0..i { choices[i].digit != choices[j].digit }
  }
}

// The claims describe a key and a line by these, which the code doesn't use. So the digit that a
// line shows is the key that's taken for it.
pub spec fn key_of(digit: Digit) -> [u8] { [u8(Int('0') + digit)] }

pub spec fn line_of(choice: Choice) -> [u8] { "\n" + key_of(choice.digit) + ". " + choice.label }

// The screen is the heading, and then the whole line of each choice that the page acts on.
pub spec fn Page.has_heading(self, heading: [u8]) -> Bool {
  @screen.text == heading + @choices.flat_map(choice => line_of(choice))
}

fn Choice.line(self) -> Text {
  claim result == line_of(self)

  "\n{@digit}. {@label}"
}

// Returns none if it doesn't all fit. Nothing is ever shortened.
pub fn Page.of(heading: Str, choices: [Choice], gift_of: Text? = none) -> Page? {
  require has_distinct_digits(choices)

  claim if result is some(page) {
    page.choices == choices and page.has_heading(heading) and page.gift_of == gift_of
  }

  lines = choices.map(Choice.line)
  prove lines.join("") == lines.flat_map(line => line.bytes)
  proof flat_map_same(lines, line => line.bytes, choices, choice => line_of(choice))
  Page { screen: try Screen.of(heading + lines.join("")), choices, gift_of }
}

// Returns what a caller's answer does here. It's whatever they typed.
pub fn Page.response_to(self, key: Str, caller: Str) -> Action? {
  claim if @gift_of is none or key == "0" { result == @action_for(key) }

  // Where a number is asked for, any other answer only leads to a screen of the same bundle.
  claim if @gift_of is some(item) and key != "0" {
    result is some(:go(spot)) and match recipient.number_in(key) {
      none => spot == :ask_again(item)
      some(typed) => if typed == caller {
        spot == :inside(item, 0)
      } else {
        spot is :send_gift(id, number) and id == item and number == typed
      }
    }
  }

  item = @gift_of else return @action_for(key)
  if key == "0" { return @action_for(key) }
  number = recipient.read(key) else return :go(:ask_again(item))
  :go(if number == caller { :inside(item, 0) } else { :send_gift(item, number) })
}

// Returns the action of the choice that has this key.
pub fn Page.action_for(self, key: Str) -> Action? {
  claim every choice in @choices {
    if key == key_of(choice.digit) { result == choice.action }
  }

  claim if result is not none {
    any choice in @choices { key == key_of(choice.digit) }
  }

  @choices.first_where(choice => is_key_for(key, choice.digit))?.action
}

fn is_key_for(key: Str, digit: Digit) -> Bool { key.size == 1 and Int(key[0]) == Int('0') + digit }

test "a page shows each choice, and takes just those digits" {
  page =
    Page.of("Hello", [Choice { digit: 1, label: "Home", action: :go(:top) }]) else panic("it fits")
  expect page.screen.text == "Hello\n1. Home"
  expect page.action_for("1") == :go(:top)
  expect page.action_for(each("", "0", "2", "11", "01", " 1", "+1", "፩")) is none
}
