// A session names a text's page by its number and the text's edition. The edition changes whenever
// the text's page breaks may have moved, and its reader then starts again and so skips nothing.
//
// Saved sessions hold editions, so every byte that's hashed here has to stay as it is, or an
// upgrade would send readers back to their first page. If you move where some texts break, add a
// line to `edition_of` that picks out those texts and hashes a new tag.
import fnv
import unicode
import ./false_choice { is_white_space, without_indent }
import ./page { Fingerprint }
import ./text_words { is_closing_mark, is_ethiopic_mark }
import ./words { Language }

// Don't reword these. Saved sessions depend on the exact strings.
const gaps_and_stops_tag = "new breaks"
const digits_times_and_quotes_tag = "newer breaks"

pub fn edition_of(language: Language, text: Str) -> Fingerprint {
  // The language counts too, since the size of More and Back decides where a page ends.
  var edition = fnv.hash_64("{language.name} {text}")
  if has_odd_gap_or_double_stop(text) { edition = fnv.hash_64(gaps_and_stops_tag, edition) }
  if has_bare_digit_time_or_quote(text.trim()) {
    edition = fnv.hash_64(digits_times_and_quotes_tag, edition)
  }

  edition
}

// Paging used to drop only plain white space at a break, and was only sure to drop 16 characters of
// it. It could also split the full stop ፡፡.
fn has_odd_gap_or_double_stop(text: Str) -> Bool {
  var run = 0
  for grapheme in unicode.graphemes(text) {
    run = if grapheme.is_blank() { run + 1 } else { 0 }
    if run > 16 or (run > 0 and not grapheme.is_ascii()) { return true }
  }

  text.contains("፡፡")
}

// Paging used to keep "9." and "0." from a page's start only if a plain space followed, and could
// end a page just after those that begin a line. It also ended a word at every Ethiopic mark, even
// in a time or before a closing quote.
fn has_bare_digit_time_or_quote(text: Str) -> Bool {
  chars = text.char_list()
  for at in 0..chars.size {
    match chars[at..] {
      ['9' | '0', '.'] => return true
      ['9' | '0', '.', next, ..] if next != ' ' and is_white_space(next) => return true
      ['0'..='9', '፡'..='፨', '0'..='9', ..] => return true
      ['0'..='9', '፡', '፡', '0'..='9', ..] => return true
      [mark, next, ..] if is_ethiopic_mark(mark) and is_closing_mark(next) => return true
      else => {}
    }
  }

  text.lines().any(line => without_indent(line).bytes is ['9' | '0', '.', ..])
}
