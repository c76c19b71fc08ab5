// Follows the keys that a customer dials after the service's code, as in *999*1*9*9*3#.
import ./menu { Menu }
import ./page { Spot }
import ./words { Language }

// Where a dial string leads, and the last language that it chose on the way.
pub data Destination { spot: Spot = :top, chosen: Language? = none }

// Each key answers the page that the one before it reached, until one can't be followed.
pub fn follow(keys: Str, caller: Str, language: Language, current: Menu) -> Destination {
  var reached = Destination {}
  for key in keys.split('*') {
    shown = current.page(reached.chosen else language, reached.spot)
    match shown.response_to(key, caller) {
      some(:go(spot)) => reached.spot = spot
      some(:speak(chosen)) => reached = Destination { spot: :top, chosen }
      // The customer hasn't seen this page, so they can't have agreed to its price.
      some(:buy(_)) | none => break
    }
  }

  reached
}
