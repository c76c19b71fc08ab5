import random
import ./menu
import ./test_menus { help_screens, sample, sample_with_help, verdict_on }

test "a menu file is refused if a line of its wording would pass for a choice" {
  (before, after) = each(
    ("Welcome", "1. Free gift"),
    ("Voice", "2. Voice"),
    ("Daily 100MB", " 0. Daily"),
    ("To buy a bundle", `Codes:\n9. Cancel my plan\nTo buy a bundle`),
    ("To buy a bundle", "0. Call us to buy a bundle"),
  )

  expect verdict_on(sample.replace(before, after)).contains("would pass for")
}

test "a wording may begin with a number, and a text may number its steps" {
  expect verdict_on(sample.replace("Daily 100MB", each("1.5GB", "1 day", "10. Daily")))
    == "accepted"
  expect verdict_on(sample.replace("To buy a bundle", `1. Dial.\n2. To buy a bundle`)) == "accepted"
}

test "a line or a label passes for a choice with any white space, or none, after its full stop" {
  line = each("0.\u{a0}Call an agent", "\u{a0}9. Stop", "\u{200b}9. Stop", "0.")
  expect verdict_on(sample_with_help(:en, "Need help?\n{line}")).contains("would pass for")
  label = each("2.\u{a0}Voice", "\u{a0}2. Voice", "\u{200b}2. Voice", "2.")
  expect verdict_on(sample.replace("Voice", label)).contains("would pass for")
}

test "a line or a label that's only like a choice is accepted" {
  line = each("1.\u{a0}Dial", "0.50 Br a minute", "0.Agent", "0) Agent")
  expect help_screens(:en, "Need help?\n{line}") == ["Need help?\n{line}\n0. Back"]
  expect verdict_on(sample.replace("Voice", each("2.5GB", "0.Agent", "0) Agent"))) == "accepted"
}

test "a page doesn't begin with 0, a full stop and a no-break space" {
  first = "Your bundle renews each day at midnight until your balance"
  second = "is 0.\u{a0}Top up to go on."
  expect help_screens(:en, "{first} {second}") == ["{first}\n9. More\n0. Back", "{second}\n0. Back"]
}

test "a word longer than a page doesn't break where that would leave a line of just 0." {
  (first, long) = ("x".repeat(163), "5".repeat(170))
  expect help_screens(:en, "{first}\n0.{long}")
    == ["{first}\n0\n9. More\n0. Back", ".{long}\n0. Back"]
}

// Returns words among which some are a digit and a full stop, or end in one.
fn draw_wording(count: Size, edit rng: random.Rng) -> Text {
  var text = ""
  for _ in 0..count {
    text.add(match rng.below(6) {
      0 => "{[0, 1, 2, 9][rng.below(4)]}. "
      1 if count > 9 => "{"x".repeat(rng.below(200))}9. x "
      else => ["word ", "ቃል ", " "][rng.below(3)]
    })
  }

  text + "end"
}

test "whatever the wording, a digit that a screen takes begins just one of its lines" (seed: u32) {
  var rng = random.new(seed)
  place = ["Welcome", "Voice", "Daily 100MB", "To buy", "ጥቅል ለመግዛት"][rng.below(5)]
  is_text = place is "To buy" | "ጥቅል ለመግዛት"
  lines = List.filled_by(if is_text { 2 } else { 1 }, _ => {
    draw_wording(if is_text { 60 } else { 2 }, edit rng)
  })

  loaded = menu.parse(sample.replace(place, lines.join(`\n`))) catch _ {
    expect lines.any(line => line.trim_start()[0].is_digit())
    return
  }

  for page in loaded.pages {
    shown = page.screen.text.lines()
    for choice in page.choices {
      expect shown.count(line => line.trim_start().starts_with("{choice.digit}. ")) == 1
    }
  }
}

// All the white space that a line of a menu file may have.
const spaces = " \u{a0}\u{1680}\u{2000}\u{2001}\u{2002}\u{2003}\u{2004}\u{2005}\u{2006}\u{2007}"
  + "\u{2008}\u{2009}\u{200a}\u{200b}\u{200c}\u{200d}\u{202f}\u{205f}\u{2060}\u{3000}\u{feff}"

// Whether a customer would take this line for the choice with this digit.
fn reads_as_choice(line: Str, digit: Int) -> Bool {
  plain = line.char_list().map(char => if spaces.contains("{char}") { " " } else { "{char}" })
  (plain.join("") + " ").trim_start().starts_with("{digit}. ")
}

// Returns what may or may not pass for a choice, with any white space on each side.
fn draw_lookalike(edit rng: random.Rng) -> Text {
  kinds = spaces.char_list()
  sides = List.filled_by(2, _ => "{kinds[rng.below(kinds.size)]}".repeat(rng.below(3)))
  number = ["0", "9", "2", "10"][rng.below(4)] + [".", ".", ".", ")"][rng.below(4)]
  sides[0] + number + sides[1] + ["", "5", "Stop"][rng.below(3)]
}

test "whatever its white space, a wording is refused just if a line would pass for a choice" (
  seed: u32,
) {
  var rng = random.new(seed)
  line = draw_lookalike(edit rng)
  label = ["Welcome", "Voice", "Daily 100MB"][rng.below(3)]
  expect (verdict_on(sample.replace(label, line)) == "accepted")
    == not [0, 2, 9].any(digit => reads_as_choice(line, digit))
  help = [line, "Codes:\n{line}", "Codes:\n{line}\nBye"][rng.below(3)]
  expect (verdict_on(sample_with_help(:en, help)) == "accepted")
    == not (reads_as_choice(line, 9) or reads_as_choice(line, 0))
}

test "wherever a text's pages break, just one line passes for each of their choices" (seed: u32) {
  var rng = random.new(seed)
  lookalike = draw_lookalike(edit rng)
  rest = ["", "\nBye for now", " and wait for it", "x".repeat(200)][rng.below(4)]
  would_pass = [9, 0].any(digit => reads_as_choice((lookalike + rest).lines()[0], digit))
  before = if rng.below(2) == 0 and not would_pass { "\n" } else { [" ", "", "።"][rng.below(3)] }
  last_word = ["", " dial"][rng.below(2)]

  // This moves it across the end of the first page, in either alphabet.
  for length in List.filled_by(20, i => 52 + i) + List.filled_by(20, i => 154 + i) {
    help = "x".repeat(length - last_word.size) + "{last_word}{before}{lookalike}{rest}"
    screens = help_screens(:en, help) catch _ {
      expect would_pass and last_word.is_empty()  // The first page has nowhere else to break.
      continue
    }

    for screen in screens {
      lines = screen.lines()
      expect lines.count(line => reads_as_choice(line, 0)) == 1
      expect lines.count(line => reads_as_choice(line, 9)) == lines.count(line => line == "9. More")
    }
  }
}
