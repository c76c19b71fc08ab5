// How much text fits on a phone's screen. The network carries a fixed number of bytes, so the
// number of characters depends on the alphabet (3GPP TS 23.038).
import server/store

const max_bytes = 160

// One character from outside the GSM alphabet makes the whole screen UCS-2.
pub type Encoding = gsm7 | ucs2

// Text that the network can carry in one message.
pub type Screen { pub readonly text: Text }
  claim fits(@text)

pub Screen is store.Row

pub fn Screen.of(text: Str) -> Screen? {
  claim (result is not none) == fits(text)
  claim if result is some(screen) { screen.text == text }

  if fits(text) { Screen { text } } else { none }
}

pub fn Screen.encoding(self) -> Encoding {
  claim can_send(@text, result)

  encoding_of(@text)
}

// The limit as the standard gives it, in characters. It shares nothing with the code below.
pub spec fn can_send(text: Str, encoding: Encoding) -> Bool {
  chars = text.char_list()
  match encoding {
    :gsm7 => chars.all(char => is_basic(char) or is_escaped(char)) and gsm_length(chars) <= 182
    :ucs2 => ucs2_length(chars) <= 80
  }
}

spec fn gsm_length(chars: [Char]) -> Int {
  chars.sum(char => if is_escaped(char) { 2 } else { 1 })
}

spec fn ucs2_length(chars: [Char]) -> Int {
  chars.sum(char => if Int(char) > 0xFFFF { 2 } else { 1 })
}

// The default alphabet, in the order of its codes.
spec fn is_basic(char: Char) -> Bool {
  char is '@' | '£' | '$' | '¥' | 'è' | 'é' | 'ù' | 'ì' | 'ò' | 'Ç' | '\n' | 'Ø' | 'ø' | '\r'
    or char is 'Å' | 'å' | 'Δ' | '_' | 'Φ' | 'Γ' | 'Λ' | 'Ω' | 'Π' | 'Ψ' | 'Σ' | 'Θ' | 'Ξ'
    or char is 'Æ' | 'æ' | 'ß' | 'É' | ' '..='#' | '¤' | '%'..='?' | '¡' | 'A'..='Z'
    or char is 'Ä' | 'Ö' | 'Ñ' | 'Ü' | '§' | '¿' | 'a'..='z' | 'ä' | 'ö' | 'ñ' | 'ü' | 'à'
}

// The extension table, apart from its page break, which no menu may have.
spec fn is_escaped(char: Char) -> Bool {
  char is '^' | '{' | '}' | '\\' | '[' | '~' | ']' | '|' | '€'
}

// Returns how many 7-bit units a character takes, or 0 if the GSM alphabet lacks it.
fn septets(char: Char) -> Int {
  claim result == if is_escaped(char) { 2 } else if is_basic(char) { 1 } else { 0 }

  match char {
    '^' | '{' | '}' | '\\' | '[' | ']' | '~' | '|' | '€' => 2
    ' '..='Z' | 'a'..='z' | '_' | '\n' | '\r' => 1
    '£' | '¥' | '¤' | '§' | '¡' | '¿' => 1
    'à' | 'ä' | 'å' | 'æ' | 'è' | 'é' | 'ì' | 'ñ' | 'ò' | 'ö' | 'ø' | 'ù' | 'ü' | 'ß' => 1
    'Ä' | 'Å' | 'Æ' | 'Ç' | 'É' | 'Ñ' | 'Ö' | 'Ø' | 'Ü' => 1
    'Γ' | 'Δ' | 'Θ' | 'Λ' | 'Ξ' | 'Π' | 'Σ' | 'Φ' | 'Ψ' | 'Ω' => 1
    else => 0
  }
}

fn encoding_of(text: Str) -> Encoding {
  if text.char_list().all(char => septets(char) > 0) { :gsm7 } else { :ucs2 }
}

fn bits(char: Char, encoding: Encoding) -> Int {
  match encoding {
    :gsm7 => 7 * septets(char)
    :ucs2 => if Int(char) > 0xFFFF { 32 } else { 16 }
  }
}

pub fn fits(text: Str) -> Bool {
  claim result == (can_send(text, :gsm7) or can_send(text, :ucs2))

  encoding = encoding_of(text)
  spec chars = text.char_list()
  spec size = chars.sum(char => bits(char, encoding))
  prove if encoding is :gsm7 { size == 7 * gsm_length(chars) <= 14 * ucs2_length(chars) }
  prove if encoding is :ucs2 { size == 16 * ucs2_length(chars) }
  text.char_list().sum(char => bits(char, encoding)) <= 8 * max_bytes
}
