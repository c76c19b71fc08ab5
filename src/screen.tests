fn holds_exactly(count: Size, char: Str, after: Str = "") -> Bool {
  fits(after + char.repeat(count)) and not fits(after + char.repeat(count + 1))
}

test "a screen holds 182 characters of the GSM alphabet" {
  expect holds_exactly(182, each("a", "Z", "@", "_", "\n", "é", "Ω"))
}

test "an escaped character counts twice" {
  expect holds_exactly(91, each("€", "[", "]", "\{", "}", "^", "~", "|", "\\"))
}

test "a screen holds 80 characters from outside the GSM alphabet" {
  expect holds_exactly(80, each("ሀ", "።", "`", "’"))
}

test "one Amharic letter halves the room for English" { expect holds_exactly(79, "a", after: "ሀ") }

test "a character that needs a surrogate pair counts twice" { expect holds_exactly(40, "😀") }

test "a screen says which encoding it was measured in" {
  expect Screen.of("5 Br €")?.encoding() == :gsm7
  expect Screen.of("5 ብር")?.encoding() == :ucs2
}

// These are the code points of 3GPP TS 23.038's tables, as Perl's Encode::GSM0338 gives them.
fn septets_in_standard(code: u32) -> Int {
  match code {
    0x0A | 0x0D | 0x20..=0x5A | 0x5F | 0x61..=0x7A => 1
    0xA1 | 0xA3..=0xA5 | 0xA7 | 0xBF | 0xC4..=0xC7 | 0xC9 | 0xD1 | 0xD6 | 0xD8 | 0xDC | 0xDF => 1
    0xE0 | 0xE4..=0xE6 | 0xE8 | 0xE9 | 0xEC | 0xF1 | 0xF2 | 0xF6 | 0xF8 | 0xF9 | 0xFC => 1
    0x393 | 0x394 | 0x398 | 0x39B | 0x39E | 0x3A0 | 0x3A3 | 0x3A6 | 0x3A8 | 0x3A9 => 1
    0x5B..=0x5E | 0x7B..=0x7E | 0x20AC => 2
    else => 0
  }
}

// The claims write characters as the code does, and so wouldn't notice Ω swapped for the ohm sign.
test "every character has the size that the standard gives its code point" {
  for code in u32(0)..=0x10FFFF {
    if Char.of(code) is some(char) { expect septets(char) == septets_in_standard(code) }
  }
}
