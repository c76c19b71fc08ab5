// The pages that don't come from the menu file.
import ./ledger { Purchase }
import ./page { Choice, Page }
import ./words { Language }

pub fn expired(language: Language) -> Page { built_in(language.say(:expired), []) }

// A receipt has no choices, so it can be drawn again as the purchase goes on without giving any
// digit a new meaning.
pub fn receipt(language: Language, purchase: Purchase) -> Page {
  claim result.choices.is_empty()

  news = language.say(ledger.phrase_for(purchase.status))

  // A long name is left out, and not cut short.
  Page.of("{purchase.offer.label}\n{news}", []) else built_in(news, [])
}

fn built_in(text: Str, choices: [Choice]) -> Page {
  Page.of(text, choices) else panic("the daemon's own words fit on a screen")
}

test "every message fits, whatever was bought" (language: Language, purchase: Purchase) {
  expect expired(language).choices.is_empty()

  var long_named = copy purchase
  long_named.offer.label.add("ሀ".repeat(each(0, 30, 79)))
  news = language.say(ledger.phrase_for(purchase.status))
  text = receipt(language, long_named).screen.text
  expect text == news or text == "{long_named.offer.label}\n{news}"
}
