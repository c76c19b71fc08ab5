// A false choice is a line of wording that a customer could take for one of their screen's choices,
// such as "0. Call us" above "0. Back". A menu file is refused if it has one, and a text never
// breaks where that would leave one.
import unicode
import ./paging { back_digit, more_digit }

// A title or a label is shown above or among entries, so it mustn't seem to offer any digit.
pub fn passes_for_any_choice(line: Str) -> Bool { apparent_digit(line) is not none }

// A text's pages take only 9 and 0, so it may number its own lines from 1 to 8.
pub fn first_line_passes_for_navigation(text: Str) -> Bool {
  apparent_digit(text) is some(digit) and (digit == more_digit or digit == back_digit)
}

pub fn any_line_passes_for_navigation(text: Str) -> Bool {
  text.lines().any(first_line_passes_for_navigation)
}

// Returns the digit that a customer would take this line to be offering.
fn apparent_digit(line: Str) -> Int? {
  shown = without_indent(line)
  [digit, '.', ..] = shown.bytes else return none
  if shown[2..].chars.first() is some(next) and not is_white_space(next) { return none }
  digit.to_digit(10)
}

pub fn without_indent(line: Str) -> Str { unicode.split_prefix_where(line, is_white_space).1 }

// Unlike Char.is_space, this includes the zero-width spaces.
pub fn is_white_space(char: Char) -> Bool { "{char}".is_blank() }
