// Finds a text's words and characters, as a person would see them. A page never splits a character,
// and only splits a word that's too long for any page.
import unicode

// Where a character, a word or a page's body is in its text, in bytes.
pub data Extent { start: Size, end: Size }

// Returns the extent from the first of these to the last, with whatever is between them.
pub fn across(extents: [Extent]) -> Extent {
  Extent { start: extents[0].start, end: extents[extents.size - 1].end }
}

pub fn Extent.within(self, text: Str) -> Str { text[@start..@end] }

// Passes each word to `visit`, as its characters. White space is never one of those.
pub fn for_each_word(text: Str, visit: fn([Extent])) {
  var word = List<Extent>()
  for character in characters_of(text) {
    if not character.within(text).is_blank() { word.push(character) }
    if word.is_empty() or not ends_word(text, character) { continue }
    visit(word)
    word.clear()
  }
}

// A letter with its marks is one character, and so is a full stop that's typed as two word
// separators.
fn characters_of(text: Str) -> List<Extent> {
  var characters = List<Extent>(), start: Size = 0
  for grapheme in unicode.graphemes(text) {
    end = start + grapheme.size
    if grapheme.starts_with("፡") and characters.last() is some(last) and last.within(text) == "፡" {
      characters[characters.size - 1].end = end
    } else {
      characters.push(Extent { start, end })
    }

    start = end
  }

  characters
}

// Amharic may be written with no spaces, and then its word separator or punctuation ends a word.
// That's after any closing marks, and never between two digits, as in the time 12፡30.
fn ends_word(text: Str, character: Extent) -> Bool {
  written = character.within(text)
  next = text[character.end..].chars.first() else return true
  if written is " " | "\n" { return true }
  if is_closing_mark(next) { return false }
  if written.chars.all(is_ethiopic_mark) {
    return not (next.is_digit() and text.get(character.start - 1)?.is_digit() == true)
  }

  closed = unicode.split_suffix_where(text[..character.end], is_closing_mark).0
  closed.chars.next_back() is some(last) and is_ethiopic_mark(last)
}

pub fn is_ethiopic_mark(char: Char) -> Bool { char is '፡'..='፨' }

// Straight quotes aren't here, since they could be opening ones.
pub fn is_closing_mark(char: Char) -> Bool { char is '”' | '’' | '»' | '›' | ')' | ']' }
