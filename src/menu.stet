// Lays out every page of a menu file as it's loaded, so that a screen that can't fit is the
// operator's error and never a customer's.
import error
import io
import json
import system
import ./menu_file { Bundle, Item, Items, Label, MenuFile }
import ./page { Action, Choice, Offer, Page, Price, Spot }
import ./paging { Article, Entry, Listing }
import ./words { Language }

pub type Menu {
  pub readonly default_language: Language,
  pub readonly pages: List<Page> = [],
  positions: Map<(Language, Spot), Size> = Map(),
}

pub fn load(file: Path) -> Menu fails error.Error | io.Error { parse(io.read_text(file)) }

pub fn parse(text: Str) -> Menu fails error.Error {
  file = json.decode_strict<MenuFile>(text) catch e { fail error.other("{e}") }
  var menu = Menu { default_language: file.default_language }
  for language in Language.all { menu.add_list(language, file.title, file.items, owner: none) }
  menu
}

// Returns the page at a spot. If a reload has removed it, the customer is told so, and isn't sent
// to whatever took its place.
pub fn Menu.page(self, language: Language, spot: Spot) -> Page {
  // A text may have become shorter.
  start: Spot = if spot is :inside(item, _) { :inside(item, 0) } else { spot }
  position = @positions.get((language, spot)) else @positions.get((language, start))
  if position is some(at) { return @pages[at] }
  Page.of(language.say(:withdrawn), [paging.main_menu(language)]) else panic("a phrase fits")
}

// `owner` is the id of the item that opens this list, which the main menu lacks.
fn Menu.add_list(edit self, language: Language, title: Label, items: Items, owner: Str?)
    fails error.Error {
  listing = Listing {
    language,
    title: title.text_in(language),
    entries: items.map(item => entry_for(language, item)),
    parent: owner.map(id => Spot.listing(id)),
  }

  pages = listing.pages() catch e { fail too_long(language, items[e.at].id()) }
  entrance: Spot = if owner is some(id) { :inside(id, 0) } else { :top }
  @positions[(language, entrance)] = @pages.size
  for listed in pages {
    for id in listed.items {
      if @positions.has((language, :listing(id))) { fail error.other("two items have the id {id}") }
      @positions[(language, :listing(id))] = @pages.size
    }

    @pages.push(listed.page)
  }

  for item in items { @add_contents(language, item) }
}

// Adds the pages that choosing an item leads to.
fn Menu.add_contents(edit self, language: Language, item: Item) fails error.Error {
  pages: List<Page> = match item {
    :menu(submenu) => return @add_list(language, submenu.label, submenu.items, owner: submenu.id)
    :bundle(bundle) => [confirmation(language, bundle) else fail too_long(language, bundle.id)]
    :text(notice) => {
      article = Article { language, item: notice.id, text: notice.text.text_in(language) }
      article.pages() catch _ { fail too_long(language, notice.id) }
    }
    :language(_) => []
  }

  for number, page in take pages {
    @positions[(language, :inside(item.id(), number))] = @pages.size
    @pages.push(page)
  }
}

fn entry_for(language: Language, item: Item) -> Entry {
  label: Text = match item {
    :menu(submenu) => submenu.label.text_in(language)
    :bundle(bundle) => "{bundle.label.text_in(language)} {amount(language, bundle.price)}"
    :text(notice) => notice.label.text_in(language)
    :language(switch) => switch.label.text_in(language)
  }

  action: Action = if item is :language(switch) {
    :speak(switch.language)
  } else {
    :go(:inside(item.id(), 0))
  }

  Entry { item: item.id(), label, action }
}

// This is the only kind of page on which a digit buys something.
fn confirmation(language: Language, bundle: Bundle) -> Page? {
  offer = Offer {
    product: bundle.id,
    label: bundle.label.text_in(language),
    price: bundle.price,
    helper: bundle.helper,
  }

  heading = "{offer.label}\n{language.say(:price)} {amount(language, offer.price)}"
  buy = Choice { digit: 1, label: language.say(:buy), action: :buy(offer) }
  Page.of(heading, [buy] + paging.navigation(language, more: none, back: :listing(bundle.id)))
}

fn amount(language: Language, price: Price) -> Text {
  "{price.text().trim_suffix(".00")} {language.say(:birr)}"
}

fn too_long(language: Language, item: Str) -> error.Error {
  error.other("the {language.name} wording of {item} doesn't fit on a screen")
}
