// Follows the keys that a customer dials after the service's code, as in *999*1*9*9*3#.
import ./menu { Menu }
import ./page { Action, Spot }
import ./words { Language }

// Where a dial string leads, and the last language that it chose on the way.
pub data Destination { spot: Spot = :top, chosen: Language? = none }

// What the key at this position does at a spot, or none if there's no such key. Only claims use
// this. It's ordinary code because a spec function can't call Menu.page_to_show, which may panic.
fn action_of(
  keys: Str,
  at: Int,
  spot: Spot,
  caller: Str,
  language: Language,
  current: Menu,
) -> Action? {
  current.page_to_show(language, spot).response_to(try keys.split('*').list().get(at), caller)
}

// Where the keys from this position on lead from here. Each does what State.press claims for a key
// at the same page, except that they stop at one which would buy, or do nothing.
pub spec fn Destination.after(
  self,
  keys: Str,
  at: Int,
  caller: Str,
  language: Language,
  current: Menu,
) -> Destination {
  decreases keys.bytes.parts('*').size - at

  if at >= keys.bytes.parts('*').size { return self }
  next = match action_of(keys, at, @spot, caller, @chosen else language, current) {
    some(:go(spot)) => Destination { spot, chosen: @chosen }
    some(:speak(chosen)) => Destination { spot: :top, chosen }
    some(:buy(_)) | none => return self
  }

  next.after(keys, at + 1, caller, language, current)
}

// Each key answers the page that the one before it reached, until one can't be followed.
pub fn follow(keys: Str, caller: Str, language: Language, current: Menu) -> Destination {
  spec expected = Destination { spot: :top, chosen: none }.after(keys, 0, caller, language, current)
  claim result == expected

  var reached = Destination {}
  for at, key in keys.split('*').list() {
    invariant reached.after(keys, at, caller, language, current) == expected

    shown = current.page_to_show(reached.chosen else language, reached.spot)
    match shown.response_to(key, caller) {
      some(:go(spot)) => reached.spot = spot
      some(:speak(chosen)) => reached = Destination { spot: :top, chosen }
      // The customer hasn't seen this page, so they can't have agreed to its price.
      some(:buy(_)) | none => break
    }
  }

  reached
}
