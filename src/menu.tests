import fnv
import random
import ./drawn_menu { first_word }
import ./test_menus { gift_helper, gift_menu, sample, sample_with_help, verdict_on }

fn screen_at(language: Language, spot: Spot) -> Text {
  parse(sample).page(language, spot).screen.text
}

test "the same list takes more pages in Amharic" {
  expect screen_at(:en, :listing("data", "month-50gb"))
    == "Internet\n1. Monthly 50GB 1200 Br\n0. Back"
  expect screen_at(:am, :inside("data", 0))
    == "ኢንተርኔት\n1. ዕለታዊ 100MB 5 ብር\n2. ዕለታዊ 500MB 17.50 ብር\n9. ቀጣይ\n0. ተመለስ"
}

test "a bundle shows its price before it can be bought" {
  expect screen_at(:en, :inside("day-500mb", 0)) == "Daily 500MB\nPrice 17.50 Br\n1. Buy\n0. Back"
}

test "the sample has a bundle that can be given" {
  expect screen_at(:en, :inside("month-2gb", 0))
    == "Monthly 2GB\nPrice 130 Br\n1. Buy\n2. Gift\n0. Back"
}

test "a spot that's gone says so, and a page past a text's end is its first" {
  expect screen_at(:en, :inside("gone", 0)) == "That choice is no longer offered.\n0. Main menu"
  expect screen_at(:am, :listing("gone", "day-100mb")) == "ይህ ምርጫ አሁን አይገኝም።\n0. ዋና ማውጫ"
  expect screen_at(:en, :inside("help", 7)) == screen_at(:en, :inside("help", 0))
}

test "every choice leads to a page of the menu" {
  menu = parse(sample)
  for (language, _), at in menu.positions {
    for choice in menu.pages[at].choices {
      if choice.action is :go(spot) { expect menu.position(language, spot) is not none }
    }
  }
}

test "a menu file is refused with its mistake" {
  expect verdict_on(sample.replace("ዕለታዊ 100MB", "ሀ".repeat(60)))
    == "the am wording of day-100mb doesn't fit on a screen"

  // This fits in its list, but not beside its price and the keys for Buy and Back.
  expect verdict_on(sample.replace("Weekly 100 min", "x".repeat(157)))
    == "the en wording of week-100min doesn't fit on a screen"
  expect verdict_on(sample.replace("day-20min", "day-100mb")) == "two items have the id day-100mb"
  expect verdict_on(sample.replace("Daily 100MB", `Daily\n2. Free`)).contains("must be one line")
  expect verdict_on(
    sample.replace("Daily 100MB", each(`Daily\r2. Free`, `Daily\u20282. Free`, " "))
  ).contains("control character")
  expect verdict_on(sample.replace("buy-bundle", each("../sh", "-x", "")))
    .contains("must be letters")
  expect verdict_on(sample.replace("17.50", each("-1", "17.505"))).contains("price")
  expect verdict_on(sample.replace(`"title"`, `"titel"`)).contains("titel")
}

test "a menu file is refused if a line of its wording would pass for a choice" {
  (before, after) = each(
    ("Welcome", "1. Free gift"),
    ("Voice", "2. Voice"),
    ("Daily 100MB", " 0. Daily"),
    ("To buy a bundle", `Codes:\n9. Cancel my plan\nTo buy a bundle`),
    ("To buy a bundle", "0. Call us to buy a bundle"),
  )

  expect verdict_on(sample.replace(before, after)).contains("would pass for")
}

test "a wording may begin with a number, and a text may number its steps" {
  expect verdict_on(sample.replace("Daily 100MB", each("1.5GB", "1 day", "10. Daily")))
    == "accepted"
  expect verdict_on(sample.replace("To buy a bundle", `1. Dial.\n2. To buy a bundle`)) == "accepted"
}

// Puts a character at the start of one of the sample's titles, labels and texts.
fn sample_with_char(char: Char, language: Language, place: Size) -> Menu {
  opening = "\"{language.name}\": \""
  var pieces = sample.split_text(opening).map(piece => copy piece)
  quoted = json.encode("{char}")
  pieces[1 + place % (pieces.size - 1)].insert(0, quoted[1..quoted.size - 1])
  parse(pieces.join(opening))
}

test "wherever a character is written, it reaches a screen just if UCS-2 has it and it's safe" (
  language: Language,
  seed: u32,
) {
  var rng = random.new(seed)
  code = [0xFFFF, 0x10000, rng.below(0x10000), rng.below(0x110000)][rng.below(4)]
  char = Char.of(u32(code)) else return  // A surrogate isn't a character.
  can_be_shown = u16.of(code) is not none and not char.is_unsafe_to_print()
  menu = sample_with_char(char, language, rng.below(1000)) catch _ {
    expect not can_be_shown
    return
  }

  expect can_be_shown and menu.pages.any(page => page.screen.text.contains("{char}"))
  for page in menu.pages {
    expect page.screen.text.chars.all(shown => shown.utf8_size() <= 3)
  }
}

// Returns words among which some are a digit and a full stop, or end in one.
fn draw_wording(count: Size, edit rng: random.Rng) -> Text {
  var text = ""
  for _ in 0..count {
    text.add(match rng.below(6) {
      0 => "{[0, 1, 2, 9][rng.below(4)]}. "
      1 if count > 9 => "{"x".repeat(rng.below(200))}9. x "
      else => ["word ", "ቃል ", " "][rng.below(3)]
    })
  }

  text + "end"
}

test "whatever the wording, a digit that a screen takes begins just one of its lines" (seed: u32) {
  var rng = random.new(seed)
  place = ["Welcome", "Voice", "Daily 100MB", "To buy", "ጥቅል ለመግዛት"][rng.below(5)]
  is_text = place is "To buy" | "ጥቅል ለመግዛት"
  lines = List.filled_by(if is_text { 2 } else { 1 }, _ => {
    draw_wording(if is_text { 60 } else { 2 }, edit rng)
  })

  menu = parse(sample.replace(place, lines.join(`\n`))) catch _ {
    expect lines.any(line => line.trim_start()[0].is_digit())
    return
  }

  for page in menu.pages {
    shown = page.screen.text.lines()
    for choice in page.choices {
      expect shown.count(line => line.trim_start().starts_with("{choice.digit}. ")) == 1
    }
  }
}

// Reads a list to its end, and opens each entry on the way. Returns the ids that were listed.
fn Menu.explore(self, language: Language, start: Spot) -> List<Text> {
  var ids = List<Text>(), page = @page(language, start)
  loop {
    for choice in page.choices.filter(choice => 1 <= choice.digit <= 8) {
      ids.push(first_word(choice.label))
      :go(spot) = choice.action else continue
      opened = @page(language, spot)
      expect first_word(opened.screen.text) == first_word(choice.label)
      expect opened.action_for("0") is some(:go(back)) and @page(language, back) == page
      if opened.action_for("1") is not some(:buy(_)) { ids.append(@explore(language, spot)) }
    }

    some(:go(more)) = page.action_for("9") else return ids
    page = @page(language, more)
  }
}

test "every item of a menu is reached once, and Back returns to the page that listed it" (
  language: Language,
  seed: u32,
) {
  var rng = random.new(seed)
  drawn = drawn_menu.draw(edit rng)
  expect drawn.loaded.explore(language, :top)
    == drawn_menu.flatten(drawn.file.items).map(item => copy item.id())
}

test "a gift's screens come after its bundle's Buy screen" {
  expect parse(gift_menu()).pages.map(page => copy page.screen.text) == [
    "ሰላም\n1. ዕለታዊ 5 ብር",
    "ዕለታዊ\nዋጋ 5 ብር\n1. ግዛ\n2. ስጦታ\n0. ተመለስ",
    "ዕለታዊ\nየተቀባዩን ቁጥር ያስገቡ።\n0. ተመለስ",
    "ዕለታዊ\nእንደ 09xxxxxxxx ያለ ቁጥር ያስገቡ።\n0. ተመለስ",
    "ዕለታዊ\nለ 0900000000\nዋጋ 5 ብር\n1. ላክ\n0. ተመለስ",
    "Welcome\n1. Daily 5 Br",
    "Daily\nPrice 5 Br\n1. Buy\n2. Gift\n0. Back",
    "Daily\nEnter the recipient's number.\n0. Back",
    "Daily\nEnter a number like 09xxxxxxxx.\n0. Back",
    "Daily\nFor 0900000000\nPrice 5 Br\n1. Send\n0. Back",
  ]
}

test "a menu file is refused if a gift's screen can't fit" {
  too_long = "the am wording of day doesn't fit on a screen"
  expect verdict_on(gift_menu(amharic_letters: 44)) == "accepted"
    and verdict_on(gift_menu(amharic_letters: 45)) == too_long
  expect verdict_on(gift_menu(can_be_given: false, amharic_letters: 45)) == "accepted"

  // With a longer price, the Send screen is the only one that doesn't fit.
  expect verdict_on(gift_menu(price: 50, amharic_letters: 44)) == "accepted"
  expect verdict_on(gift_menu(price: 500, amharic_letters: 44)) == too_long
}

test "a gift helper is named like a helper" {
  expect verdict_on(gift_menu().replace(gift_helper, each("../sh", "-x", "")))
    .contains("must be letters")
}

test "the fullest Send screen can be drawn for any number" (number: u32) {
  digits = "{each(7, 9)}{(number % 100_000_000).zero_pad(8)}"
  to = recipient.read(digits) else panic("it's a number")
  page = parse(gift_menu(price: 50, amharic_letters: 44)).page(:am, :send_gift("day", to))
  expect page.screen.text.char_count() == 80 and page.screen.text.lines()[1] == "ለ 0{digits}"
  expect page.action_for("1") is some(:buy(gift))
    and gift.recipient == to
    and gift.helper == gift_helper
}

test "a gift's screens go with its helper, and don't give way to the Buy screen" {
  spot = each(Spot.ask_number("day"), Spot.ask_again("day"), Spot.send_gift("day", "251911000002"))
  menu = parse(each(gift_menu(can_be_given: false), gift_menu(id: "night")))
  expect menu.page(:en, spot).screen.text == "That choice is no longer offered.\n0. Main menu"
}

fn help_screens(language: Language, help: Str) -> List<Text> {
  menu = parse(sample_with_help(language, help))
  var screens = List<Text>(), spot = Spot.inside("help", 0)
  loop {
    page = menu.page(language, spot)
    screens.push(page.screen.text)
    some(:go(more)) = page.action_for("9") else return screens
    spot = more
  }
}

test "a page doesn't begin with 0, a full stop and a no-break space" {
  first = "Your bundle renews each day at midnight until your balance"
  second = "is 0.\u{a0}Top up to go on."
  expect help_screens(:en, "{first} {second}") == ["{first}\n9. More\n0. Back", "{second}\n0. Back"]
}

test "a line or a label passes for a choice with any white space, or none, after its full stop" {
  line = each("0.\u{a0}Call an agent", "\u{a0}9. Stop", "\u{200b}9. Stop", "0.")
  expect verdict_on(sample_with_help(:en, "Need help?\n{line}")).contains("would pass for")
  label = each("2.\u{a0}Voice", "\u{a0}2. Voice", "\u{200b}2. Voice", "2.")
  expect verdict_on(sample.replace("Voice", label)).contains("would pass for")
}

test "a line or a label that's only like a choice is accepted" {
  line = each("1.\u{a0}Dial", "0.50 Br a minute", "0.Agent", "0) Agent")
  expect help_screens(:en, "Need help?\n{line}") == ["Need help?\n{line}\n0. Back"]
  expect verdict_on(sample.replace("Voice", each("2.5GB", "0.Agent", "0) Agent"))) == "accepted"
}

// All the white space that a line of a menu file may have.
const spaces = " \u{a0}\u{1680}\u{2000}\u{2001}\u{2002}\u{2003}\u{2004}\u{2005}\u{2006}\u{2007}"
  + "\u{2008}\u{2009}\u{200a}\u{200b}\u{200c}\u{200d}\u{202f}\u{205f}\u{2060}\u{3000}\u{feff}"

// Whether a customer would take this line for the choice with this digit.
fn reads_as_choice(line: Str, digit: Int) -> Bool {
  plain = line.char_list().map(char => if spaces.contains("{char}") { " " } else { "{char}" })
  (plain.join("") + " ").trim_start().starts_with("{digit}. ")
}

// Returns what may or may not pass for a choice, with any white space on each side.
fn draw_lookalike(edit rng: random.Rng) -> Text {
  kinds = spaces.char_list()
  sides = List.filled_by(2, _ => "{kinds[rng.below(kinds.size)]}".repeat(rng.below(3)))
  number = ["0", "9", "2", "10"][rng.below(4)] + [".", ".", ".", ")"][rng.below(4)]
  sides[0] + number + sides[1] + ["", "5", "Stop"][rng.below(3)]
}

test "whatever its white space, a wording is refused just if a line would pass for a choice" (
  seed: u32,
) {
  var rng = random.new(seed)
  line = draw_lookalike(edit rng)
  label = ["Welcome", "Voice", "Daily 100MB"][rng.below(3)]
  expect (verdict_on(sample.replace(label, line)) == "accepted")
    == not [0, 2, 9].any(digit => reads_as_choice(line, digit))
  help = [line, "Codes:\n{line}", "Codes:\n{line}\nBye"][rng.below(3)]
  expect (verdict_on(sample_with_help(:en, help)) == "accepted")
    == not (reads_as_choice(line, 9) or reads_as_choice(line, 0))
}

test "wherever a text's pages break, just one line passes for each of their choices" (seed: u32) {
  var rng = random.new(seed)
  lookalike = draw_lookalike(edit rng)
  rest = ["", "\nBye for now", " and wait for it", "x".repeat(200)][rng.below(4)]
  would_pass = [9, 0].any(digit => reads_as_choice((lookalike + rest).lines()[0], digit))
  before = if rng.below(2) == 0 and not would_pass { "\n" } else { [" ", "", "።"][rng.below(3)] }
  last_word = ["", " dial"][rng.below(2)]

  // This moves it across the end of the first page, in either alphabet.
  for length in List.filled_by(20, i => 52 + i) + List.filled_by(20, i => 154 + i) {
    help = "x".repeat(length - last_word.size) + "{last_word}{before}{lookalike}{rest}"
    screens = help_screens(:en, help) catch _ {
      expect would_pass and last_word.is_empty()  // The first page has nowhere else to break.
      continue
    }

    for screen in screens {
      lines = screen.lines()
      expect lines.count(line => reads_as_choice(line, 0)) == 1
      expect lines.count(line => reads_as_choice(line, 9)) == lines.count(line => line == "9. More")
    }
  }
}

test "a word longer than a page doesn't break where that would leave a line of just 0." {
  (first, long) = ("x".repeat(163), "5".repeat(170))
  expect help_screens(:en, "{first}\n0.{long}")
    == ["{first}\n0\n9. More\n0. Back", ".{long}\n0. Back"]
}

const night_terms = "ውድ የሌሊት ጥቅል ከቀሪ ሂሳብዎ ላይ ይቀነሳል። ጥቅሉ የሚያገለግለው ከምሽቱ 5፡30 እስከ ንጋቱ 12፡30 ድረስ ብቻ ነው።"

test "a page doesn't break inside a time of day, whether or not the text has spaces" {
  gap = each(" ", "፡")
  screens = help_screens(:am, night_terms.replace(" ", gap))
  expect screens[0].lines()[0].ends_with("እስከ{gap}ንጋቱ{gap}".trim())
  expect screens[1..] == ["12፡30 ድረስ ብቻ ነው።".replace(" ", gap) + "\n0. ተመለስ"]
}

test "a closing quote or bracket stays with the full stop before it" {
  (opening, closing) = each(("“", "”"), ("«", "»"), ("(", ")"))
  (first, second) = ("ሀ".repeat(59), "{opening}ሰላም።{closing} {"ለ".repeat(20)}")
  expect help_screens(:am, "{first} {second}") == ["{first}\n9. ቀጣይ\n0. ተመለስ", "{second}\n0. ተመለስ"]
}

test "a reader who was past a time of day before its page break moved starts again" {
  // This is where the last release had saved the second page.
  spot = Spot.text_page("help", 1, fnv.hash_64("am {night_terms}"))
  expect parse(sample_with_help(:am, night_terms)).page(:am, spot).screen.text.starts_with("ውድ")
}
