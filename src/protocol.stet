// What goes over the socket: one line of JSON for each request, and one for its reply.
import json { Json }
import ./screen { Encoding, Screen }

pub const max_request_bytes = 4096

// There's one spelling of a number, so that a phone can't have two sessions.
pub type Phone = Text
  where is_phone(it), "must be the digits of an international number, such as 251911000001"

fn is_phone(text: Str) -> Bool {
  1 <= text.size <= 15 and text[0] != '0' and text.bytes.all(byte => byte.is_digit())
}

pub type CallId = Text where 1 <= it.size <= 256, "must be 1 to 256 bytes"

pub const max_dial_string_bytes = 160
pub type DialString = Text where it.size <= max_dial_string_bytes, "must be at most 160 bytes"

pub data Dial { phone: Phone, call: CallId, keys: DialString? = none }
pub data Press { phone: Phone, screen: Int, key: Text }
pub type Request = dial(Dial) | press(Press) | unconfirmed

pub Request is Json { tag = :member("type") }

// A screen for the customer. Its number is none if it ends the call.
pub type Display {
  pub readonly screen: Int?,
  pub readonly encoding: Encoding,
  pub readonly text: Text,
}
  claim screen.fits(@text)
  // The gateway sends the text in the encoding that the reply names.
  claim screen.can_send(@text, @encoding)

pub Display is Json

pub fn Display.new(number: Int?, content: Screen) -> Display {
  Display { screen: number, encoding: content.encoding(), text: content.text }
}

pub data Problem { message: Text }

// Each row is the arguments that a helper was given.
pub data Purchases { rows: List<List<Text>> }

pub type Reply =
  | display(Display)
  | purchases(Purchases)
  | stale
  | invalid(Problem)
  | try_again  // The request may or may not have taken effect, and is safe to repeat.

pub Reply is Json { tag = :member("type") }
