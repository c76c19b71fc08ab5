// Which page of a list or a text a customer gets after reloads, by More, Back or resuming.
import random
import ../sessions { Handset, after_pressing, withdrawn_screen }
import ../test_menus {
  bundle, english_sample, gift_menu, list_menu, load, sample, sample_with_data, text_menu,
}
import ../words { Language }

// Opens the menu's first item, and presses More until it's on the page with this number.
fn Handset.open_at(edit self, page: Size) -> List<Text> {
  _ = @dial()
  var screens: List<Text> = [@press("1")]
  for _ in 0..page { screens.push(@press("9")) }
  screens
}

// Presses the keys, and then More for as long as it's offered. Returns each screen.
fn Handset.read_on(edit self, keys: Str) -> List<Text> {
  var screens: List<Text> = [@press(keys)]
  while screens[screens.size - 1].contains("\n9. ") { screens.push(@press("9")) }
  screens
}

// Shows the customer's place again, by resuming or by a key that no page offers.
fn Handset.show_again(edit self, by_redial: Bool) -> Text {
  if by_redial { _ = @dial() }
  @press(if by_redial { "1" } else { "*" })
}

// Takes one of the steps that show another page of the same list or text.
fn Handset.wander(edit self, screen: Str, is_first_page: Bool, edit rng: random.Rng) -> Text {
  match rng.below(6) {
    0 if not is_first_page => @press("0")
    1 if screen.contains("\n1. ") => {
      // From an entry that's gone, 0 leads to the main menu, and the list has to be opened again.
      is_gone = @press("1") == withdrawn_screen
      @press(if is_gone { "0 1" } else { "0" })
    }
    _ if screen.contains("\n9. ") => @press("9")
    else => @press("*")
  }
}

fn letters_on(screen: Text) -> Text {
  entries = screen.lines()[1..].filter(line => line[0] is '1'..='8')
  entries.map(line => copy line[3..4]).join("")
}

fn numbered_words(count: Size) -> List<Text> { List.filled_by(count, i => "word{i}") }

fn words_on(screens: [Text]) -> List<Text> {
  screens.flat_map(text => text.lines()[0].words().map(word => copy word))
}

test "after a reload, More and Back stay in their list though the item they led to has gone" {
  (keys, item, key) = each(("1", "month-50gb", "9"), ("1 1", "day-100mb", "0"))
  var handset = after_pressing(keys)
  handset.reload(english_sample.replace(item, "another"))
  expect handset.press(key).starts_with("Internet\n1. Daily 100MB")
}

// The customer is on the page with d, e and f when the list is reloaded, and then presses the keys.
fn pages_after_reload(letters: Str, keys: Str) -> Text {
  var handset = Handset.new(list_menu("abcdefghijkl"))
  _ = handset.open_at(1)
  handset.reload(list_menu(letters))
  if keys.starts_with("1") { _ = handset.dial() }
  handset.read_on(keys).map(letters_on).join(" ")
}

test pages_after_reload {
  // An edit on one side of the customer keeps their place, for More, for Back and for resuming.
  "xyzabcdefghijkl", "9" => "ghi jkl"
  "xabcdefghijkl", "9"   => "fgh ijk l"
  "cdefghijkl", "9"      => "fgh ijk l"
  "fedcbaghijkl", "9"    => "ghi jkl"
  "abcdefglkx", "9"      => "glk x"
  "xyzabcdefghijkl", "0" => "abc def ghi jkl"
  "bcdefghijkl", "0"     => "bcd efg hij kl"
  "xyzabcdefghijkl", "1" => "def ghi jkl"
  "cbadefghijkl", "1"    => "def ghi jkl"
  // An entry that has moved past them starts the list again.
  "abcdefhijklg", "9"    => "abc def hij klg"
  "lbcdefghijka", "9"    => "lbc def ghi jka"
  "abdefghijklc", "0"    => "abd efg hij klc"
  "abcefghijkld", "1"    => "abc efg hij kld"
}

test "a customer who has looked at an entry skips nothing when a reload moves it to the end" {
  var handset = Handset.new(list_menu("abcdefghijkl"))
  _ = handset.open_at(0)

  // The reload comes before Back, or after it and before a wrong key or a redial.
  (before, after) = each(("1", "0"), ("1 0", "7"), ("1 0", "1"))
  _ = handset.press(before)
  handset.reload(list_menu("bcdefghijkla"))
  if after == "1" { _ = handset.dial() }
  expect handset.read_on(after).map(letters_on).join(" ") == "bcd efg hij kla"
}

test "a reload from before a list's page was shown doesn't lose that page" {
  (first, last) = (bundle("a", "አዲስ a", price: 9), bundle("z", "አዲስ z", price: 9))
  var handset = Handset.new(sample)
  _ = handset.dial("1")
  handset.reload(sample_with_data(items => items + [last]))
  shown = handset.press("9")
  expect shown
    == "ኢንተርኔት\n1. ሳምንታዊ 1GB 60 ብር\n2. ሳምንታዊ 3GB 150 ብር\n3. ወርሃዊ 2GB 130 ብር\n9. ቀጣይ\n0. ተመለስ"
  handset.reload(sample_with_data(items => [first] + items + [last]))
  expect handset.show_again(by_redial: each(true, false)) == shown
}

test "however a list is reloaded, paging to its end shows each entry that it had throughout" (
  language: Language,
  seed: u32,
) {
  var rng = random.new(seed), handset = Handset.new()
  var letters = "abcdefghijkl".char_list(), spare = "mnopqrstuvwx".char_list()
  var throughout = copy letters
  handset.reload(list_menu("abcdefghijkl", language))
  var screen = copy handset.open_at(0)[0], seen = letters_on(screen)
  while screen.contains("\n9. ") {
    is_first_page = letters_on(screen).starts_with("{letters[0]}")

    // They may look at an entry first, and still be there when the list is reloaded.
    detour = ["", "", "1", "1 0"][rng.below(4)]
    _ = handset.press(detour)

    // This removes an entry, adds one or moves one.
    for _ in 0..rng.below(3) {
      taken = if rng.below(3) == 0 {
        spare.pop()
      } else {
        some(letters.remove(rng.below(letters.size)))
      }

      if taken is some(letter) and (letters.is_empty() or rng.below(3) > 0) {
        letters.insert(rng.below(letters.size + 1), letter)
      }

      throughout.retain(letter => letters.has(letter))
    }

    handset.reload(list_menu(letters.map(letter => "{letter}").join(""), language))
    screen = match rng.below(7) {
      _ if detour == "1" => handset.press("0")
      0 => {
        _ = handset.dial()
        handset.press("1")
      }
      1 if not is_first_page => handset.press("0")
      2 => handset.press("*")
      else => handset.press("9")
    }

    seen.add(letters_on(screen))
  }

  expect throughout.all(letter => seen.contains("{letter}"))
}

test "whatever came before, a place in a list depends just on its page and the reloads since" (
  seed: u32,
) {
  var rng = random.new(seed), handset = Handset.new()
  var letters = "abcdefghijkl", spare = "mnopqrstuvwxyzMNOPQRSTUVWXYZ"
  handset.reload(list_menu(letters))
  var screen = handset.dial("1")
  for _ in 0..12 {
    first = copy letters_on(screen)[..1]
    then = copy letters
    for _ in 0..rng.below(3) {
      at = [0, letters.size, rng.below(letters.size)][rng.below(3)]
      if rng.below(3) == 0 and at < letters.size and letters.size > 1 {
        letters = letters[..at] + letters[at + 1..]
      } else {
        letters.insert(at, "{spare.pop() else panic("there are enough")}")
      }
    }

    handset.reload(list_menu(letters))
    if rng.below(2) == 0 {
      screen = handset.wander(screen, is_first_page: then.starts_with(first), edit rng)
      continue
    }

    (was, now) = (then.cut_text(first), letters.cut_text(first))
    keeps_place = now.1 is not none and (was.0 == now.0 or was.1 == now.1)
    screen = handset.show_again(by_redial: rng.below(2) == 0)
    expect letters_on(screen).contains(if keeps_place { first } else { letters[..1] })
  }
}

test "Back retraces a text's pages, and then leaves it" {
  var handset = Handset.new(text_menu(numbered_words(100), each(Language.all)))
  screens = handset.open_at(3)
  for earlier in reverse screens[..3] { expect handset.press("0") == earlier }
  expect handset.press("0").starts_with("Welcome")
}

test "a reload that leaves a text alone keeps the reader's place" {
  var handset = after_pressing("3")
  second = handset.press("9")
  first = handset.press("0")
  handset.reload(english_sample.replace("Voice", "Calls"))
  expect handset.press("9") == second and second != first
}

test "a text that's edited while it's being read starts again, so no word is skipped" {
  written = numbered_words(100)
  var handset = Handset.new(text_menu(written))
  _ = handset.open_at(2)

  edited = each(written[10..], numbered_words(9) + written, written.reversed(), written[..5])
  handset.reload(text_menu(edited))
  keys = each("9", "0", "7", "1")
  if keys == "1" { _ = handset.dial() }
  expect words_on(handset.read_on(keys)) == edited
}

test "a text starts again if a reload changes the language, which moves its page breaks" {
  written = numbered_words(100)
  var handset = Handset.new(text_menu(written, :am))
  _ = handset.open_at(1)
  handset.reload(text_menu(written, :en))
  expect words_on(handset.read_on("9")) == written
}

test "a text that's edited and put back stays on the page that was last shown" {
  written = List.filled_by(200, i => "w{i}")
  var handset = Handset.new(text_menu(written))
  expect not handset.dial("1*9*9").starts_with("w0 w1")
  handset.reload(text_menu(["new"] + written))
  expect handset.press("9").starts_with("new w0 w1")
  handset.reload(text_menu(written))
  expect handset.show_again(by_redial: each(true, false)).starts_with("w0 w1")
}

test "whatever came before, a text is shown again at its last page, unless it's now another text" (
  seed: u32,
) {
  written = numbered_words(100)
  menus = [written, ["word0"] + written, written[..70]].map(words => load(text_menu(words)))
  var rng = random.new(seed), handset = Handset.new(), edition = 0
  handset.context.menu = menus[edition]
  var screen = handset.dial("1")
  for _ in 0..30 {
    then = edition
    if rng.below(3) == 0 { edition = rng.below(menus.size) }
    handset.context.menu = menus[edition]
    if rng.below(3) > 0 {
      screen = handset.wander(screen, is_first_page: screen.starts_with("word0"), edit rng)
      continue
    }

    again = handset.show_again(by_redial: rng.below(2) == 0)
    expect if edition == then { again == screen } else { again.starts_with("word0") }
    screen = again
  }
}

test "a list or a text that was said to be gone starts again if it comes back" {
  before = each(list_menu("abcdefghijkl"), text_menu(numbered_words(100)))
  var handset = Handset.new(before)
  first = handset.dial("1")
  handset.reload(gift_menu())
  expect handset.press("9") == withdrawn_screen
  handset.reload(before)
  expect handset.show_again(by_redial: each(true, false)) == first
}
