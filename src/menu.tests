import random
import ./drawn_menu { first_word }
import ./test_menus { gift_helper, gift_menu, sample, verdict_on }

fn screen_at(language: Language, spot: Spot) -> Text {
  parse(sample).page_to_show(language, spot).screen.text
}

test "the same list takes more pages in Amharic" {
  expect screen_at(:en, :entry_key("data", "month-50gb"))
    == "Internet\n1. Monthly 50GB 1200 Br\n0. Back"
  expect screen_at(:am, :inside("data", 0))
    == "ኢንተርኔት\n1. ዕለታዊ 100MB 5 ብር\n2. ዕለታዊ 500MB 17.50 ብር\n9. ቀጣይ\n0. ተመለስ"
}

test "a bundle shows its price before it can be bought" {
  expect screen_at(:en, :inside("day-500mb", 0)) == "Daily 500MB\nPrice 17.50 Br\n1. Buy\n0. Back"
}

test "the sample has a bundle that can be given" {
  expect screen_at(:en, :inside("month-2gb", 0))
    == "Monthly 2GB\nPrice 130 Br\n1. Buy\n2. Gift\n0. Back"
}

test "a spot that's gone says so, and a page past a text's end is its first" {
  expect screen_at(:en, :inside("gone", 0)) == "That choice is no longer offered.\n0. Main menu"
  expect screen_at(:am, :entry_key("gone", "day-100mb")) == "ይህ ምርጫ አሁን አይገኝም።\n0. ዋና ማውጫ"
  expect screen_at(:en, :inside("help", 7)) == screen_at(:en, :inside("help", 0))
}

test "every choice leads to a page of the menu" {
  menu = parse(sample)
  for (language, _), at in menu.positions {
    for choice in menu.pages[at].choices {
      if choice.action is :go(spot) { expect menu.surviving_position(language, spot) is not none }
    }
  }
}

test "a menu file is refused with its mistake" {
  expect verdict_on(sample.replace("ዕለታዊ 100MB", "ሀ".repeat(60)))
    == "the am wording of day-100mb doesn't fit on a screen"

  // This fits in its list, but not beside its price and the keys for Buy and Back.
  expect verdict_on(sample.replace("Weekly 100 min", "x".repeat(157)))
    == "the en wording of week-100min doesn't fit on a screen"
  expect verdict_on(sample.replace("day-20min", "day-100mb")) == "two items have the id day-100mb"
  expect verdict_on(sample.replace("Daily 100MB", `Daily\n2. Free`)).contains("must be one line")
  expect verdict_on(
    sample.replace("Daily 100MB", each(`Daily\r2. Free`, `Daily\u20282. Free`, " "))
  ).contains("control character")
  expect verdict_on(sample.replace("buy-bundle", each("../sh", "-x", "")))
    .contains("must be letters")
  expect verdict_on(sample.replace("17.50", each("-1", "17.505"))).contains("price")
  expect verdict_on(sample.replace(`"title"`, `"titel"`)).contains("titel")
}

// Puts a character at the start of one of the sample's titles, labels and texts.
fn sample_with_char(char: Char, language: Language, place: Size) -> Menu {
  opening = "\"{language.name}\": \""
  var pieces = sample.split_text(opening).map(piece => copy piece)
  quoted = json.encode("{char}")
  pieces[1 + place % (pieces.size - 1)].insert(0, quoted[1..quoted.size - 1])
  parse(pieces.join(opening))
}

test "wherever a character is written, it reaches a screen just if UCS-2 has it and it's safe" (
  language: Language,
  seed: u32,
) {
  var rng = random.new(seed)
  code = [0xFFFF, 0x10000, rng.below(0x10000), rng.below(0x110000)][rng.below(4)]
  char = Char.of(u32(code)) else return  // A surrogate isn't a character.
  can_be_shown = u16.of(code) is not none and not char.is_unsafe_to_print()
  menu = sample_with_char(char, language, rng.below(1000)) catch _ {
    expect not can_be_shown
    return
  }

  expect can_be_shown and menu.pages.any(page => page.screen.text.contains("{char}"))
  for page in menu.pages {
    expect page.screen.text.chars.all(shown => shown.utf8_size() <= 3)
  }
}

// Reads a list to its end, and opens each entry on the way. Returns the ids that were listed.
fn Menu.explore(self, language: Language, start: Spot) -> List<Text> {
  var ids = List<Text>(), page = @page_to_show(language, start)
  loop {
    for choice in page.choices.filter(choice => 1 <= choice.digit <= 8) {
      ids.push(first_word(choice.label))
      :go(spot) = choice.action else continue
      opened = @page_to_show(language, spot)
      expect first_word(opened.screen.text) == first_word(choice.label)
      expect opened.action_for("0") is some(:go(back)) and @page_to_show(language, back) == page
      if opened.action_for("1") is not some(:buy(_)) { ids.append(@explore(language, spot)) }
    }

    some(:go(more)) = page.action_for("9") else return ids
    page = @page_to_show(language, more)
  }
}

test "every item of a menu is reached once, and Back returns to the page that listed it" (
  language: Language,
  seed: u32,
) {
  var rng = random.new(seed)
  drawn = drawn_menu.draw(edit rng)
  expect drawn.loaded.explore(language, :top)
    == drawn_menu.flatten(drawn.file.items).map(item => copy item.id())
}

test "a gift's screens come after its bundle's Buy screen" {
  expect parse(gift_menu()).pages.map(page => copy page.screen.text) == [
    "ሰላም\n1. ዕለታዊ 5 ብር",
    "ዕለታዊ\nዋጋ 5 ብር\n1. ግዛ\n2. ስጦታ\n0. ተመለስ",
    "ዕለታዊ\nየተቀባዩን ቁጥር ያስገቡ።\n0. ተመለስ",
    "ዕለታዊ\nእንደ 09xxxxxxxx ያለ ቁጥር ያስገቡ።\n0. ተመለስ",
    "ዕለታዊ\nለ 0900000000\nዋጋ 5 ብር\n1. ላክ\n0. ተመለስ",
    "Welcome\n1. Daily 5 Br",
    "Daily\nPrice 5 Br\n1. Buy\n2. Gift\n0. Back",
    "Daily\nEnter the recipient's number.\n0. Back",
    "Daily\nEnter a number like 09xxxxxxxx.\n0. Back",
    "Daily\nFor 0900000000\nPrice 5 Br\n1. Send\n0. Back",
  ]
}

test "a menu file is refused if a gift's screen can't fit" {
  too_long = "the am wording of day doesn't fit on a screen"
  expect verdict_on(gift_menu(amharic_letters: 44)) == "accepted"
    and verdict_on(gift_menu(amharic_letters: 45)) == too_long
  expect verdict_on(gift_menu(can_be_given: false, amharic_letters: 45)) == "accepted"

  // With a longer price, the Send screen is the only one that doesn't fit.
  expect verdict_on(gift_menu(price: 50, amharic_letters: 44)) == "accepted"
  expect verdict_on(gift_menu(price: 500, amharic_letters: 44)) == too_long
}

test "a gift helper is named like a helper" {
  expect verdict_on(gift_menu().replace(gift_helper, each("../sh", "-x", "")))
    .contains("must be letters")
}

test "the fullest Send screen can be drawn for any number" (number: u32) {
  digits = "{each(7, 9)}{(number % 100_000_000).zero_pad(8)}"
  to = recipient.read(digits) else panic("it's a number")
  page = parse(gift_menu(price: 50, amharic_letters: 44)).page_to_show(:am, :send_gift("day", to))
  expect page.screen.text.char_count() == 80 and page.screen.text.lines()[1] == "ለ 0{digits}"
  expect page.action_for("1") is some(:buy(gift))
    and gift.recipient == to
    and gift.helper == gift_helper
}

test "a gift's screens go with its helper, and don't give way to the Buy screen" {
  spot = each(Spot.ask_number("day"), Spot.ask_again("day"), Spot.send_gift("day", "251911000002"))
  menu = parse(each(gift_menu(can_be_given: false), gift_menu(id: "night")))
  expect menu.page_to_show(:en, spot).screen.text
    == "That choice is no longer offered.\n0. Main menu"
}
