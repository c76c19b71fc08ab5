// What a menu file says that each page should be. Only claims use this, and it calls none of the
// code that lays pages out.
import ./menu_file { Bundle, Item, Label, MenuFile, Translated }
import ./page { Action, Choice, Offer, Page, Price, Spot }
import ./paging { Span, leads_to }
import ./words { Language, Phrase }

// Whether the file has a list or an item that gives this page to this spot.
pub spec fn is_page_at(page: Page, language: Language, spot: Spot, file: MenuFile) -> Bool {
  is_page_under(page, language, spot, none, file.title, file.items)
}

pub spec fn is_page_under(
  page: Page,
  language: Language,
  spot: Spot,
  list: Text?,
  title: Label,
  items: [Item],
) -> Bool {
  is_list_page(page, language, spot, list, title, items)
    or any item in items { is_page_within(page, language, spot, item) }
}

pub spec fn is_page_within(page: Page, language: Language, spot: Spot, item: Item) -> Bool {
  match item {
    :menu(submenu) => is_list_page(page, language, spot, submenu.id, submenu.label, submenu.items)
      or any inner in submenu.items { is_page_within(page, language, spot, inner) }
    :bundle(bundle) => (spot == :inside(bundle.id, 0) and is_buy_page(page, language, bundle))
      or (bundle.gift_helper is some(helper) and is_gift_page(page, language, spot, bundle, helper))
    :text(notice) => spot is :inside(id, _) | :text_page(id, _, _)
      and id == notice.id
      and only_moves(page.choices)
      and page.gift_of is none
    :language(_) => false
  }
}

// The page has some of the list's items, including the one that the spot names, or else the first.
pub spec fn is_list_page(
  page: Page,
  language: Language,
  spot: Spot,
  list: Text?,
  title: Label,
  items: [Item],
) -> Bool {
  page.has_heading(wording(title, language)) and page.gift_of is none and any span: Span {
    lists(page.choices, language, items, span) and is_spot_in(spot, list, items, span)
  }
}

pub spec fn is_spot_in(spot: Spot, list: Text?, items: [Item], span: Span) -> Bool {
  match spot {
    :top => list is none and span.start == 0
    :inside(id, number) => list == id and number == 0 and span.start == 0
    :entry_key(id, item) => list == id
      and any at in span.start..min(span.end, items.size) { id_of(items[at]) == item }
    :list_page(_, _, _) | :text_page(_, _, _) | :ask_number(_) | :ask_again(_) | :send_gift(_, _) =>
      false
  }
}

// The choices are these items, numbered from 1, and then any More and Back.
pub spec fn lists(choices: [Choice], language: Language, items: [Item], span: Span) -> Bool {
  count = span.end - span.start
  span.start < span.end <= items.size
    and count <= choices.size
    and only_moves(choices[count..])
    and every index in 0..count {
      choice = choices[index]
      choice.digit == index + 1
        and is_entry_for(choice.label, choice.action, language, items[span.start + index])
    }
}

// The label and the action are both this item's.
pub spec fn is_entry_for(label: [u8], action: Action, language: Language, item: Item) -> Bool {
  match item {
    :menu(submenu) =>
      label == wording(submenu.label, language) and action == :go(:inside(submenu.id, 0))
    :bundle(bundle) => label
        == wording(bundle.label, language) + " " + amount(language, bundle.price)
      and action == :go(:inside(bundle.id, 0))
    :text(notice) =>
      label == wording(notice.label, language) and action == :go(:inside(notice.id, 0))
    :language(switch) =>
      label == wording(switch.label, language) and action == :speak(switch.language)
  }
}

// The page names the bundle and its price, and 1 buys just that, for the caller. It has Gift just
// if the bundle has a gift helper.
pub spec fn is_buy_page(page: Page, language: Language, bundle: Bundle) -> Bool {
  if page.choices.size != (if bundle.gift_helper is none { 2 } else { 3 }) { return false }
  (buy, second, back) = (page.choices[0], page.choices[1], page.choices[page.choices.size - 1])
  :buy(offer) = buy.action else return false
  (offer.product, offer.price, offer.helper) == (bundle.id, bundle.price, bundle.helper)
    and offer.label == wording(bundle.label, language)
    and offer.recipient is none
    and page.has_heading(offer.label + "\n" + price_line(language, offer.price))
    and page.gift_of is none
    and buy.digit == 1
    and buy.label == language.say(:buy)
    and (bundle.gift_helper is none
      or leads_to(second, 2, language.say(:gift), :ask_number(bundle.id)))
    and back.action is :go(_)
}

// The spot is one of this bundle's number or Send screens, and the page is that screen.
pub spec fn is_gift_page(
  page: Page,
  language: Language,
  spot: Spot,
  bundle: Bundle,
  helper: Str,
) -> Bool {
  match spot {
    :ask_number(id) => id == bundle.id and is_number_page(page, language, bundle, :ask_number)
    :ask_again(id) => id == bundle.id and is_number_page(page, language, bundle, :ask_again)
    :send_gift(id, number) => id == bundle.id
      and page.action_for("1") is some(:buy(offer))
      and (offer.product, offer.price) == (bundle.id, bundle.price)
      and offer.helper == helper
      and offer.label == wording(bundle.label, language)
      and offer.recipient == number
      and is_send_page(page, language, offer)
    else => false
  }
}

spec fn is_number_page(page: Page, language: Language, bundle: Bundle, question: Phrase) -> Bool {
  [back] = page.choices else return false
  page.has_heading(wording(bundle.label, language) + "\n" + language.say(question))
    and page.gift_of == bundle.id
    and leads_to(back, 0, language.say(:back), :inside(bundle.id, 0))
}

// The page has the gift's name, its recipient and its price, and 1 sends just that.
pub spec fn is_send_page(page: Page, language: Language, gift: Offer) -> Bool {
  [send, back] = page.choices else return false
  number = gift.recipient else return false
  for_line = language.say(:for_number) + " 0" + number.bytes[3..]
  page.has_heading(gift.label + "\n" + for_line + "\n" + price_line(language, gift.price))
    and page.gift_of is none
    and send.digit == 1
    and send.label == language.say(:send)
    and send.action == :buy(gift)
    and leads_to(back, 0, language.say(:back), :ask_number(gift.product))
}

spec fn price_line(language: Language, price: Price) -> [u8] {
  language.say(:price) + " " + amount(language, price)
}

// A price is written exactly, with its cents only if it has any.
pub spec fn amount(language: Language, price: Price) -> [u8] {
  cents = price.units
  figures = if cents % 100 == 0 { signed_decimal(cents / 100) } else { fixed_point_text(cents, 2) }
  figures + " " + language.say(:birr)
}

pub spec fn only_moves(choices: [Choice]) -> Bool {
  every choice in choices { choice.action is :go(_) }
}

spec fn wording(text: Translated, language: Language) -> [u8] {
  if language is :am { text.am } else { text.en }
}

spec fn id_of(item: Item) -> [u8] {
  match item {
    :menu(submenu) => submenu.id
    :bundle(bundle) => bundle.id
    :text(notice) => notice.id
    :language(switch) => switch.id
  }
}
