// How much text fits on a phone's screen. The network carries a fixed number of bytes, so the
// number of characters depends on the alphabet (3GPP TS 23.038).
import server/store

const max_bytes = 160

// One character from outside the GSM alphabet makes the whole screen UCS-2.
pub type Encoding = gsm7 | ucs2

// Text that the network can carry in one message.
pub type Screen { pub readonly text: Text }
  claim fits(@text)

pub Screen is store.Row

pub fn Screen.of(text: Str) -> Screen? {
  claim (result is not none) == fits(text)
  claim if result is some(screen) { screen.text == text }

  if fits(text) { Screen { text } } else { none }
}

pub fn Screen.encoding(self) -> Encoding { encoding_of(@text) }

// Returns how many 7-bit units a character takes, or 0 if the GSM alphabet lacks it.
fn septets(char: Char) -> Int {
  match char {
    '^' | '{' | '}' | '\\' | '[' | ']' | '~' | '|' | '€' => 2
    ' '..='Z' | 'a'..='z' | '_' | '\n' | '\r' => 1
    '£' | '¥' | '¤' | '§' | '¡' | '¿' => 1
    'à' | 'ä' | 'å' | 'æ' | 'è' | 'é' | 'ì' | 'ñ' | 'ò' | 'ö' | 'ø' | 'ù' | 'ü' | 'ß' => 1
    'Ä' | 'Å' | 'Æ' | 'Ç' | 'É' | 'Ñ' | 'Ö' | 'Ø' | 'Ü' => 1
    'Γ' | 'Δ' | 'Θ' | 'Λ' | 'Ξ' | 'Π' | 'Σ' | 'Φ' | 'Ψ' | 'Ω' => 1
    else => 0
  }
}

fn encoding_of(text: Str) -> Encoding {
  if text.char_list().all(char => septets(char) > 0) { :gsm7 } else { :ucs2 }
}

fn bits(char: Char, encoding: Encoding) -> Int {
  match encoding {
    :gsm7 => 7 * septets(char)
    :ucs2 => if Int(char) > 0xFFFF { 32 } else { 16 }
  }
}

pub fn fits(text: Str) -> Bool {
  // These say the limit in characters, as a check on the counting of bits.
  claim if result { text.char_list().size <= 182 }
  claim if result and text.char_list().any(char => char is 'ሀ'..='፼') {
    text.char_list().size <= 80
  }

  encoding = encoding_of(text)
  text.char_list().sum(char => bits(char, encoding)) <= 8 * max_bytes
}
