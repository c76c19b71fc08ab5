fn holds_exactly(count: Size, char: Str, after: Str = "") -> Bool {
  fits(after + char.repeat(count)) and not fits(after + char.repeat(count + 1))
}

test "a screen holds 182 characters of the GSM alphabet" {
  expect holds_exactly(182, each("a", "Z", "@", "_", "\n", "é", "Ω"))
}

test "an escaped character counts twice" {
  expect holds_exactly(91, each("€", "[", "]", "\{", "}", "^", "~", "|", "\\"))
}

test "a screen holds 80 characters from outside the GSM alphabet" {
  expect holds_exactly(80, each("ሀ", "።", "`", "’"))
}

test "one Amharic letter halves the room for English" { expect holds_exactly(79, "a", after: "ሀ") }

test "a character that needs a surrogate pair counts twice" { expect holds_exactly(40, "😀") }

test "a screen says which encoding it was measured in" {
  expect Screen.of("5 Br €")?.encoding() == :gsm7
  expect Screen.of("5 ብር")?.encoding() == :ucs2
}
