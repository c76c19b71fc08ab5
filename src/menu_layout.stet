// Lays out every page of a menu file as it's loaded, so that a screen that can't fit is the
// operator's error and never a customer's.
part of menu

fn lay_out(file: MenuFile) -> Menu fails error.Error {
  // Each spot's page is the one that the file describes.
  claim if succeeds { result.follows(file) }

  var menu = Menu { default_language: file.default_language }
  for language in Language.all {
    menu.add_list(language, none, file.title, file.items, parent: none)
  }

  menu
}

spec fn Menu.follows(self, file: MenuFile) -> Bool {
  every language: Language {
    every spot: Spot {
      if @laid_out_page(language, spot) is some(page) {
        meaning.is_page_at(page, language, spot, file)
      }
    }
  }
}

// Each spot whose page has changed is in this language, and has a page that's right for it.
spec fn Menu.only_gained(
  self,
  earlier: Menu,
  language: Language,
  is_right: fn(Page, Spot) -> Bool,
) -> Bool {
  every asked: Language {
    every spot: Spot {
      if @laid_out_page(asked, spot) is some(page) {
        earlier.laid_out_page(asked, spot) == page or (asked == language and is_right(page, spot))
      }
    }
  }
}

// Adds a list and all that's under it. The main menu has no `id` and no `parent`.
fn Menu.add_list(
  edit self,
  language: Language,
  id: Text?,
  title: Label,
  items: Items,
  parent: Spot?,
) fails error.Error {
  claim @only_gained(
    old self,
    language,
    (page, spot) => meaning.is_page_under(page, language, spot, id, title, items),
  )

  @add_list_pages(language, id, title, items, parent)
  for item in items {
    invariant @only_gained(
      old self,
      language,
      (page, spot) => meaning.is_page_under(page, language, spot, id, title, items),
    )

    neighbors = @neighbors.get(item.id()) else panic("its list's pages have just been added")
    @add_contents(language, item, parent: :list_page(id, item.id(), neighbors))
  }
}

fn Menu.add_list_pages(
  edit self,
  language: Language,
  id: Text?,
  title: Label,
  items: Items,
  parent: Spot?,
) fails error.Error {
  claim @only_gained(
    old self,
    language,
    (page, spot) => meaning.is_list_page(page, language, spot, id, title, items),
  )

  neighbors = list_paging.neighbors_of(items.map(item => copy item.id()))
  entries = List.filled_by(items.size, at => entry_for(language, items[at], neighbors[at]))
  for entry in entries { @neighbors[entry.item] = entry.neighbors }
  listing = Listing { language, id, title: title.text_in(language), entries, parent }
  pages = listing.pages() catch e { fail too_long(language, items[e.at].id()) }
  for listed in pages {
    invariant @only_gained(
      old self,
      language,
      (page, spot) => meaning.is_list_page(page, language, spot, id, title, items),
    )

    var spots =
      entries[listed.span.start..listed.span.end].map(entry => Spot.entry_key(id, entry.item))
    if listed.span.start == 0 { spots.push(start_of(id)) }
    prove meaning.lists(listed.page.choices, language, items, listed.span)
    prove every spot in spots { meaning.is_spot_in(spot, id, items, listed.span) }
    @add_page(language, spots, listed.page)
    @first_entries[@pages.size - 1] = entries[listed.span.start].item
  }
}

// Adds the pages that choosing an item leads to.
fn Menu.add_contents(edit self, language: Language, item: Item, parent: Spot) fails error.Error {
  claim @only_gained(
    old self,
    language,
    (shown, spot) => meaning.is_page_within(shown, language, spot, item),
  )

  match item {
    :menu(submenu) => @add_list(language, submenu.id, submenu.label, submenu.items, parent)
    :bundle(bundle) => {
      page = confirmation(language, bundle, parent) else fail too_long(language, bundle.id)
      @add_page(language, [:inside(bundle.id, 0)], page)
      if bundle.gift_helper is some(helper) { @add_gift_pages(language, bundle, helper) }
    }
    :text(notice) => {
      article = Article(language, notice.id, notice.text.text_in(language), parent)
      pages = article.pages() catch _ { fail too_long(language, notice.id) }
      for number, page in take pages { @add_page(language, [article.spot(number)], page) }
    }
    :language(_) => {}
  }
}

fn Menu.add_gift_pages(edit self, language: Language, bundle: Bundle, helper: Str)
    fails error.Error {
  claim @only_gained(
    old self,
    language,
    (shown, spot) => meaning.is_gift_page(shown, language, spot, bundle, helper),
  )

  offer = Offer { ..offer_of(language, bundle), helper }
  first = number_page(language, offer, :ask_number) else fail too_long(language, bundle.id)
  second = number_page(language, offer, :ask_again) else fail too_long(language, bundle.id)
  send = send_page(language, offer, stand_in) else fail too_long(language, bundle.id)
  @add_page(language, [:ask_number(bundle.id)], first)
  @add_page(language, [:ask_again(bundle.id)], second)
  @add_page(language, [:send_gift(bundle.id, stand_in)], send)
}

fn Menu.add_page(edit self, language: Language, spots: [Spot], take page: Page) {
  claim every asked: Language {
    every spot: Spot {
      @laid_out_page(asked, spot)
        == if asked == language and spots.has(spot) {
          some(page)
        } else {
          (old self).laid_out_page(asked, spot)
        }
    }
  }

  @pages.push(page)
  for spot in spots { @positions[(language, spot)] = @pages.size - 1 }
}

fn entry_for(language: Language, item: Item, neighbors: Neighbors) -> Entry {
  claim result.item == item.id()
    and meaning.is_entry_for(result.label, result.action, language, item)

  label: Text = match item {
    :menu(submenu) => submenu.label.text_in(language)
    :bundle(bundle) => "{bundle.label.text_in(language)} {amount(language, bundle.price)}"
    :text(notice) => notice.label.text_in(language)
    :language(switch) => switch.label.text_in(language)
  }

  action: Action = if item is :language(switch) {
    :speak(switch.language)
  } else {
    :go(:inside(item.id(), 0))
  }

  Entry { item: item.id(), label, action, neighbors }
}

fn offer_of(language: Language, bundle: Bundle) -> Offer {
  Offer {
    product: bundle.id,
    label: bundle.label.text_in(language),
    price: bundle.price,
    helper: bundle.helper,
  }
}

// This and a Send screen are the only kinds of page on which a digit buys something.
fn confirmation(language: Language, bundle: Bundle, parent: Spot) -> Page? {
  claim if result is some(page) { meaning.is_buy_page(page, language, bundle) }

  offer = offer_of(language, bundle)
  heading = "{offer.label}\n{price_line(language, offer.price)}"
  var choices: List<Choice> = [Choice { digit: 1, label: language.say(:buy), action: :buy(offer) }]
  if bundle.gift_helper is not none {
    choices.push(Choice {
      digit: 2,
      label: language.say(:gift),
      action: :go(:ask_number(bundle.id)),
    })
  }

  Page.of(heading, choices + paging.navigation(language, more: none, back: parent))
}

fn number_page(language: Language, offer: Offer, question: Phrase) -> Page? {
  back = paging.navigation(language, more: none, back: :inside(offer.product, 0))
  Page.of("{offer.label}\n{language.say(question)}", back, gift_of: offer.product)
}

fn send_page(language: Language, offer: Offer, number: Recipient) -> Page? {
  claim if result is some(page) {
    meaning.is_send_page(page, language, Offer { ..offer, recipient: number })
  }

  heading =
    "{offer.label}\n{recipient.line_for(language, number)}\n{price_line(language, offer.price)}"
  gift = Offer { ..offer, recipient: number }
  send = Choice { digit: 1, label: language.say(:send), action: :buy(gift) }
  Page.of(
    heading,
    [send] + paging.navigation(language, more: none, back: :ask_number(offer.product)),
  )
}

fn price_line(language: Language, price: Price) -> Text {
  "{language.say(:price)} {amount(language, price)}"
}

fn amount(language: Language, price: Price) -> Text {
  claim result == meaning.amount(language, price)

  "{price.text().trim_suffix(".00")} {language.say(:birr)}"
}

fn too_long(language: Language, item: Str) -> error.Error {
  error.other("the {language.name} wording of {item} doesn't fit on a screen")
}
