// The number that a gift is for.
import ./words { Language }

// This is the one spelling that's saved, compared with the caller's number and given to helpers.
pub type Recipient = Text where is_recipient(it)

fn is_recipient(text: Str) -> Bool {
  text.size == 12
    and text.starts_with("251")
    and text[3] is '9' | '7'
    and text.bytes.all(byte => byte.is_digit())
}

// Reads what a customer typed at a number screen.
pub fn read(answer: Str) -> Recipient? {
  claim match number_in(answer) {
    some(typed) => result is some(number) and number == typed
    none => result is none
  }

  digits = answer.last_bytes(9)
  if answer[..answer.size - digits.size] is not "" | "0" | "251" | "+251" { return none }
  Recipient.of("251{digits}")
}

pub spec fn number_in(answer: [u8]) -> [u8]? {
  if is_number(answer) { some("251" + answer[answer.size - 9..]) } else { none }
}

// Nine ASCII digits beginning with 9 or 7, alone or after 0, 251 or +251.
spec fn is_number(answer: [u8]) -> Bool {
  start = answer.size - 9
  start >= 0
    and (start == 0
      or answer[..start] == "0"
      or answer[..start] == "251"
      or answer[..start] == "+251")
    and answer[start] is '9' | '7'
    and every byte in answer[start..] { '0' <= byte <= '9' }
}

// Returns the line that tells a customer who their gift is for.
pub fn line_for(language: Language, number: Recipient) -> Text {
  "{language.say(:for_number)} 0{number[3..]}"
}

test read {
  "0911000002"    => "251911000002"
  "911000002"     => "251911000002"
  "251911000002"  => "251911000002"
  "+251911000002" => "251911000002"
  "0711000002"    => "251711000002"
  "925100000"     => "251925100000"
}

test "anything else isn't a number" {
  expect read(each("", "0", "1", "00", "091100000", "09110000022", "25191100000")) is none
}

test "a number can't begin in any other way" {
  expect read(each("0811000002", "251100000", "2510911000002", "+911000002", "+0911000002")) is none
}

test "a number has nothing but ASCII digits" {
  expect read(
    each("0911 000002", " 911000002", "911000002\n", "091100000x", "0911000፪", "፩11000002")
  ) is none
}

test "a number that a screen shows reads back as itself" (digits: u32) {
  number = read("{each(7, 9)}{(digits % 100_000_000).zero_pad(8)}") else panic("it's a number")
  expect line_for(:en, number).strip_prefix("For ") is some(shown)
    and shown.size == 10
    and read(shown) == number
}
