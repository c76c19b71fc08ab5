// Lays out every page of a menu file as it's loaded, so that a screen that can't fit is the
// operator's error and never a customer's.
import error
import io
import json
import system
import ./menu_file { Bundle, Item, Items, Label, MenuFile }
import ./page { Action, Choice, Neighbors, Offer, Page, Price, Spot, start_of }
import ./paging { Article, Entry, Listing }
import ./words { Language }

pub type Menu {
  pub readonly default_language: Language,
  pub readonly pages: List<Page> = [],
  positions: Map<(Language, Spot), Size> = Map(),
  neighbors: Map<Text, Neighbors> = Map(),
}

pub fn load(file: Path) -> Menu fails error.Error | io.Error { parse(io.read_text(file)) }

pub fn parse(text: Str) -> Menu fails error.Error {
  file = json.decode_strict<MenuFile>(text) catch e { fail error.other("{e}") }
  var ids = Set<Text>()
  check_unique_ids(file.items, edit ids)

  var menu = Menu { default_language: file.default_language }
  for language in Language.all {
    menu.add_list(language, none, file.title, file.items, parent: none)
  }

  menu
}

fn check_unique_ids(items: [Item], edit seen: Set<Text>) fails error.Error {
  for item in items {
    if not seen.add(item.id()) { fail error.other("two items have the id {item.id()}") }
    if item is :menu(submenu) { check_unique_ids(submenu.items, edit seen) }
  }
}

// Returns the page at a spot. If a reload has removed it, its list or text starts again. If that's
// gone too, the customer is told so, and isn't sent to whatever took its place.
pub fn Menu.page(self, language: Language, spot: Spot) -> Page {
  position = @position(language, spot) else @position(language, spot.first_page())
  if position is some(at) { return @pages[at] }
  Page.of(language.say(:withdrawn), [paging.main_menu(language)]) else panic("a phrase fits")
}

fn Menu.position(self, language: Language, spot: Spot) -> Size? {
  :list_page(list, item, neighbors) = spot else return @positions.get((language, spot))
  if not neighbors.share_a_side(try @neighbors.get(item)) { return none }
  @positions.get((language, :listing(list, item)))
}

// The main menu has no `id` and no `parent`.
fn Menu.add_list(
  edit self,
  language: Language,
  id: Text?,
  title: Label,
  items: Items,
  parent: Spot?,
) fails error.Error {
  neighbors = paging.neighbors_of(items.map(item => copy item.id()))
  entries = List.filled_by(items.size, at => entry_for(language, items[at], neighbors[at]))
  for entry in entries { @neighbors[entry.item] = entry.neighbors }
  listing = Listing { language, id, title: title.text_in(language), entries, parent }
  pages = listing.pages() catch e { fail too_long(language, items[e.at].id()) }
  @positions[(language, start_of(id))] = @pages.size
  for listed in pages {
    for entry in entries[listed.span.start..listed.span.end] {
      @positions[(language, :listing(id, entry.item))] = @pages.size
    }

    @pages.push(listed.page)
  }

  for item in items {
    @add_contents(language, item, parent: :listing(id, item.id()))
  }
}

// Adds the pages that choosing an item leads to.
fn Menu.add_contents(edit self, language: Language, item: Item, parent: Spot) fails error.Error {
  match item {
    :menu(submenu) => @add_list(language, submenu.id, submenu.label, submenu.items, parent)
    :bundle(bundle) => {
      page = confirmation(language, bundle, parent) else fail too_long(language, bundle.id)
      @add_page(language, :inside(bundle.id, 0), page)
    }
    :text(notice) => {
      article = Article(language, notice.id, notice.text.text_in(language), parent)
      pages = article.pages() catch _ { fail too_long(language, notice.id) }
      for number, page in take pages { @add_page(language, article.spot(number), page) }
    }
    :language(_) => {}
  }
}

fn Menu.add_page(edit self, language: Language, spot: Spot, take page: Page) {
  @positions[(language, spot)] = @pages.size
  @pages.push(page)
}

fn entry_for(language: Language, item: Item, neighbors: Neighbors) -> Entry {
  label: Text = match item {
    :menu(submenu) => submenu.label.text_in(language)
    :bundle(bundle) => "{bundle.label.text_in(language)} {amount(language, bundle.price)}"
    :text(notice) => notice.label.text_in(language)
    :language(switch) => switch.label.text_in(language)
  }

  action: Action = if item is :language(switch) {
    :speak(switch.language)
  } else {
    :go(:inside(item.id(), 0))
  }

  Entry { item: item.id(), label, action, neighbors }
}

// This is the only kind of page on which a digit buys something.
fn confirmation(language: Language, bundle: Bundle, parent: Spot) -> Page? {
  claim if result is some(page) { is_buy_page(page, language, bundle) }

  offer = Offer {
    product: bundle.id,
    label: bundle.label.text_in(language),
    price: bundle.price,
    helper: bundle.helper,
  }

  heading = "{offer.label}\n{language.say(:price)} {amount(language, offer.price)}"
  buy = Choice { digit: 1, label: language.say(:buy), action: :buy(offer) }
  Page.of(heading, [buy] + paging.navigation(language, more: none, back: parent))
}

fn amount(language: Language, price: Price) -> Text {
  claim result == amount_words(language, price)

  "{price.text().trim_suffix(".00")} {language.say(:birr)}"
}

fn too_long(language: Language, item: Str) -> error.Error {
  error.other("the {language.name} wording of {item} doesn't fit on a screen")
}

// The page names the bundle and its price, and 1 buys just that. Its only other key goes back.
spec fn is_buy_page(page: Page, language: Language, bundle: Bundle) -> Bool {
  [buy, back] = page.choices else return false
  :buy(offer) = buy.action else return false
  (offer.product, offer.price, offer.helper) == (bundle.id, bundle.price, bundle.helper)
    and offer.label == bundle.label.text_in(language)
    and page.has_heading(
      offer.label + "\n" + language.say(:price) + " " + amount_words(language, offer.price)
    )
    and buy.digit == 1
    and buy.label == language.say(:buy)
    and back.action is :go(_)
}

// A price is written exactly, with its cents only if it has any.
spec fn amount_words(language: Language, price: Price) -> [u8] {
  figures = fixed_point_text(price.units, 2)
  (if price.units % 100 == 0 { signed_decimal(price.units / 100) } else { figures })
    + " "
    + language.say(:birr)
}
