// The pages that don't come from the menu file.
import ./ledger { Purchase }
import ./meaning
import ./page { Choice, Page, Spot }
import ./paging
import ./recipient
import ./words { Language }

pub fn expired(language: Language) -> Page { built_in(language.say(:expired), []) }

// A receipt has no choices, so it can be drawn again as the purchase goes on without giving any
// digit a new meaning.
pub fn receipt(language: Language, purchase: Purchase) -> Page {
  claim result.choices.is_empty()

  news = news_of(language, purchase)

  // A long name is left out, and not cut short.
  Page.of("{purchase.offer.label}\n{news}", []) else built_in(news, [])
}

// A customer who was cut off may never have seen the receipt, and might otherwise buy again.
pub fn last_purchase(language: Language, purchase: Purchase) -> Page {
  claim meaning.only_moves(result.choices) and result.gift_of is none

  title = language.say(:last_purchase)
  news = news_of(language, purchase)
  choices = [paging.main_menu(language)]
  Page.of("{title}\n{purchase.offer.label}\n{news}", choices)
    else built_in("{title}\n{news}", choices)
}

// Returns who a gift is for, and how the purchase has gone. This is never left out.
fn news_of(language: Language, purchase: Purchase) -> Text {
  news = language.say(ledger.phrase_for(purchase.status))
  number = purchase.offer.recipient else return news
  "{recipient.line_for(language, number)}\n{news}"
}

pub fn over_limit(language: Language) -> Page {
  claim meaning.only_moves(result.choices) and result.gift_of is none

  built_in(language.say(:over_limit), [paging.main_menu(language)])
}

pub fn offer_to_resume(language: Language, spot: Spot) -> Page {
  claim result.action_for("1") == :go(spot) and meaning.only_moves(result.choices)
  claim result.gift_of is none

  resume = Choice { digit: 1, label: language.say(:resume), action: :go(spot) }
  built_in(language.say(:resume_question), [resume, paging.main_menu(language)])
}

fn built_in(text: Str, choices: [Choice]) -> Page {
  Page.of(text, choices) else panic("the daemon's own words fit on a screen")
}

test "every message fits, whatever was bought" (language: Language, purchase: Purchase) {
  expect expired(language).choices.is_empty()
  expect over_limit(language).action_for("0") == :go(:top)
  expect offer_to_resume(language, :inside("day", 0)).action_for("1") == :go(:inside("day", 0))

  var long_named = copy purchase
  long_named.offer.label.add("ሀ".repeat(each(0, 30, 79)))
  long_named.offer.recipient = each(none, recipient.read("911000002"))
  var news = language.say(ledger.phrase_for(purchase.status))
  if long_named.offer.recipient is not none {
    news.insert(0, if language is :am { "ለ 0911000002\n" } else { "For 0911000002\n" })
  }

  text = receipt(language, long_named).screen.text
  expect last_purchase(language, long_named).screen.text.contains(news)
  expect text == news or text == "{long_named.offer.label}\n{news}"
}
