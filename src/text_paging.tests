import fnv
import random
import unicode
import ./drawn_words { Letter, Word }
import ./menu
import ./screen
import ./test_menus { help_screens, sample_with_help }

fn text_screens(language: Language, text: Str) -> List<Text> {
  Article(language, "terms", text, parent: :top).pages().map(page => copy page.screen.text)
}

// Returns what each page shows above its More and Back.
fn bodies_of(language: Language, text: Str) -> List<Text> {
  Article(language, "terms", text, parent: :top).pages().map(page => {
    lines = page.screen.text.lines()
    lines[..lines.size - page.choices.size].join("\n")
  })
}

test "a text keeps every word whole and in order" (language: Language, written: List<Word>) {
  text = written.map(Word.text).join(" ")
  expect bodies_of(language, text).join(" ") == text
}

test "a page of a text has no room for the next word" (language: Language, written: List<Word>) {
  bodies = bodies_of(language, written.map(Word.text).join(" "))
  (more, back) = ("\n9. {language.say(:more)}", "\n0. {language.say(:back)}")
  for next in 1..bodies.size {
    expect not screen.fits("{bodies[next - 1]} {bodies[next].cut(' ').0}{more}{back}")
    expect not screen.fits(bodies[next - 1..].join(" ") + back)
  }
}

test "a long word fills its pages, however many bytes its letters have" {
  (letter, with_more, last) = each(("x", 166, 174), ("é", 166, 174), ("€", 83, 87), ("ሀ", 64, 72))
  expect bodies_of(:en, letter.repeat(with_more + last))
    == [letter.repeat(with_more), letter.repeat(last)]
}

test "a page of a text doesn't begin with a word that would pass for More or Back" {
  (filler, digit) = ("x".repeat(160), each("9", "0"))
  expect bodies_of(:en, "{filler} dial {digit}. Then wait for an operator.")
    == [filler, "dial {digit}. Then wait for an operator."]
}

test "Amharic without spaces breaks after its word separator" {
  expect bodies_of(:am, "ኢትዮጵያ፡".repeat(13)) == ["ኢትዮጵያ፡".repeat(10), "ኢትዮጵያ፡".repeat(3)]
}

test "a full stop that's typed as two separators stays with its word" {
  first = "ጥቅል ለመግዛት ቁጥሩን ይምረጡ፡፡ ዋጋው ከቀሪ ሂሳብዎ ይቀነሳል፡፡ መስመሩ ከተቋረጠ እንደገና"
  second = "ይደውሉ፡፡ ሁለት ጊዜ አይከፍሉም፡፡"
  expect text_screens(:am, "{first} {second}") == ["{first}\n9. ቀጣይ\n0. ተመለስ", "{second}\n0. ተመለስ"]
}

test "a full stop of two separators isn't split in a word longer than a page" {
  (first, second) = ("ሀ".repeat(64), "፡፡ ለለለለለለለለለለ")
  expect text_screens(:am, first + second) == ["{first}\n9. ቀጣይ\n0. ተመለስ", "{second}\n0. ተመለስ"]
}

test "a longer run of separators is paired from the left" {
  (first, second) = ("ሀ".repeat(62) + "፡፡", "፡፡፡ ለለለለለለለለለለ")
  expect bodies_of(:am, first + second) == [first, second]
}

test "a word longer than a page breaks between the characters that a person sees" {
  letter = each(Letter.all).text
  bodies = bodies_of(each(Language.all), letter.repeat(400))
  expect bodies.join("") == letter.repeat(400)
  expect bodies.all(body => body.replace(letter, "") == "")
}

test "a character that's larger than a screen is refused" {
  expect bodies_of(:am, "ለ" + "\u{135f}".repeat(80)) fails TooLong { at: 0 }
}

test "white space where a page breaks is dropped, however long it is" {
  gap = each("\n", " ", "\u{a0}", "\u{3000}", "\u{200b}", "\u{a0} \n").repeat(400)
  expect text_screens(:en, "a{gap}b") == ["a\n9. More\n0. Back", "b\n0. Back"]
  expect text_screens(:en, "{gap}a{gap}") == ["a\n0. Back"]
}

test "white space within a page stays as written" {
  text = each("a\n\nb", "a   b", "a\u{a0} \u{3000}b", "\u{3000}a b\u{a0}")
  expect text_screens(:en, text) == ["{text}\n0. Back"]
}

test "a text of several pages keeps the wide spaces at its two ends" {
  (first, second) = ("\u{3000}" + "ሀ".repeat(60), "ለ".repeat(60) + "\u{3000}")
  expect bodies_of(:am, "{first} {second}") == [first, second]
}

test "a text is refused if dropping white space would leave a line that passes for More" {
  gap = "\u{a0}".repeat(400)
  expect bodies_of(:en, each("a{gap}9. b", "{gap}9. b")) fails TooLong { .. }
}

// Returns a run of white space, which may be empty or longer than a page.
fn draw_gap(is_latin: Bool, edit rng: random.Rng) -> List<Text> {
  kinds: List<Text> = [" ", "\n", "\u{a0}", "\u{3000}", "\u{200b}"]
  var gap = List<Text>()
  for _ in 0..rng.below(3) {
    kind = kinds[rng.below(if is_latin { 2 } else { kinds.size })]
    gap.grow_by(if rng.below(8) == 0 { rng.below(600) } else { 1 }, kind)
  }

  gap
}

// Returns a text as the characters that a person sees. Some of its words are longer than a page.
fn draw_characters(edit rng: random.Rng) -> List<Text> {
  endings: List<List<Text>> = [[], ["፡"], ["።"], ["፡፡"], ["፡፡", "፡"], ["፡፡", "፡፡"], ["፡፡\u{135f}"]]
  is_latin = rng.below(3) == 0
  var characters = draw_gap(is_latin, edit rng)
  for _ in 0..=rng.below(30) {
    letter = Letter.all[rng.below(if is_latin { 2 } else { Letter.all.size })]
    characters.grow_by(1 + rng.below([8, 8, 8, 200][rng.below(4)]), letter.text)
    if not is_latin { characters.extend(endings[rng.below(endings.size)]) }
    characters.append(draw_gap(is_latin, edit rng))
  }

  characters
}

test "a text's pages show each of its characters whole, once and in order" (
  language: Language,
  seed: u32,
) {
  var rng = random.new(seed), at = 0
  characters = draw_characters(edit rng)
  for body in bodies_of(language, characters.join("")) {
    shown = unicode.trim_where(body, char => "{char}".is_blank())
    while characters.get(at)?.is_blank() == true { at += 1 }
    var written = ""
    while written.size < shown.size {
      written.add(characters[at])
      at += 1
    }

    expect shown == written
  }

  expect characters[at..].all(character => character.is_blank())
}

test "every page of a text has something to read, and no white space where it breaks" (
  language: Language,
  seed: u32,
) {
  var rng = random.new(seed)
  bodies = bodies_of(language, draw_characters(edit rng).join(""))
  expect not bodies.is_empty()
  for number, body in bodies {
    is_blank = body.char_list().map(char => "{char}".is_blank())
    expect is_blank.has(false)
    if number > 0 { expect is_blank.first() == false }
    if number < bodies.size - 1 { expect is_blank.last() == false }
  }
}

const night_terms = "ውድ የሌሊት ጥቅል ከቀሪ ሂሳብዎ ላይ ይቀነሳል። ጥቅሉ የሚያገለግለው ከምሽቱ 5፡30 እስከ ንጋቱ 12፡30 ድረስ ብቻ ነው።"

test "a page doesn't break inside a time of day, whether or not the text has spaces" {
  gap = each(" ", "፡")
  screens = help_screens(:am, night_terms.replace(" ", gap))
  expect screens[0].lines()[0].ends_with("እስከ{gap}ንጋቱ{gap}".trim())
  expect screens[1..] == ["12፡30 ድረስ ብቻ ነው።".replace(" ", gap) + "\n0. ተመለስ"]
}

test "a closing quote or bracket stays with the full stop before it" {
  (opening, closing) = each(("“", "”"), ("«", "»"), ("(", ")"))
  (first, second) = ("ሀ".repeat(59), "{opening}ሰላም።{closing} {"ለ".repeat(20)}")
  expect help_screens(:am, "{first} {second}") == ["{first}\n9. ቀጣይ\n0. ተመለስ", "{second}\n0. ተመለስ"]
}

test "a reader who was past a time of day before its page break moved starts again" {
  // This is where an earlier version saved the second page.
  spot = Spot.text_page("help", 1, fnv.hash_64("am {night_terms}"))
  expect menu.parse(sample_with_help(:am, night_terms))
    .page_to_show(:am, spot).screen.text
    .starts_with("ውድ")
}

// Returns the words of an Amharic text, each with any space after it. None is longer than a page.
fn draw_words(edit rng: random.Rng) -> List<Text> {
  marks = ["፡", "።", "፣", "፤", "፥", "፦", "፧", "፨", "፡፡"]
  var words = List<Text>()
  for _ in 0..=rng.below(60) {
    mark = marks[rng.below(marks.size)]
    body = [
      "ሀ".repeat(1 + rng.below(9)),
      "{rng.below(24)}{mark}{rng.below(60)}",
      "{rng.below(99)}",
      "፲",
    ]
    var word = ["", "", "“", "«", "(", "[", "\"", "'"][rng.below(8)] + body[rng.below(4)]

    // Two numbers with only a mark between them would be one word.
    if word[0].is_digit()
        and words.last() is some(last)
        and not last.ends_with(" ")
        and last.bytes.any(byte => byte.is_digit()) {
      word.insert(0, "ከ")
    }

    has_mark = rng.below(4) > 0
    if has_mark { word.add(marks[rng.below(marks.size)]) }
    for _ in 0..rng.below(3) { word.add(["”", "’", "»", "›", ")", "]"][rng.below(6)]) }
    if not has_mark or rng.below(2) == 0 { word.add(" ") }
    words.push(word)
  }

  words
}

test "each page of an Amharic text has as many whole words as fit, with their times and quotes" (
  seed: u32,
) {
  var rng = random.new(seed), at = 0
  words = draw_words(edit rng)
  for body in bodies_of(:am, words.join("")) {
    room = if words[at..].join("").trim().char_count() <= 72 { 72 } else { 65 }
    start = at
    while at < words.size and words[start..at + 1].join("").trim().char_count() <= room { at += 1 }
    expect body == words[start..at].join("").trim()
  }

  expect at == words.size
}

test "a run of times or of closing quotes that's longer than a page still breaks" {
  text = each("1፡".repeat(60), "ሀ።" + "”".repeat(118))
  expect bodies_of(:am, text).map(body => body.char_count()) == [65, 55]
}
