// Finds a customer's page in the current menu, which may have been reloaded since their last one.
// There are three ways to say where a page is:
//
// - A spot is where a choice leads. It names items by id, so it outlasts a reload, and several
//   spots may lead to one page. It survives a reload if it can be followed without skipping
//   anything.
// - A place is the spot that a session saves for the page that it has shown, to resume at. It's
//   made from the menu that was current then, so only later reloads can disturb it.
// - A position is an index into one Menu's `pages`. It means nothing after a reload, and is never
//   saved.
//
// So a key gives a spot, `surviving_position` turns that into a position, `page_to_show` returns
// the page there, and `place_of` returns what to save with it.
part of menu

// Returns a spot's page. If the spot hasn't survived, its list or text starts again. If that's gone
// too, the customer is told so, and isn't sent to whatever is there now.
pub fn Menu.page_to_show(self, language: Language, spot: Spot) -> Page {
  claim match @surviving_page_or_start(language, spot) {
    some(page) => match spot {
      :send_gift(_, number) => page.action_for("1") is some(:buy(offer))
        and meaning.is_send_page(result, language, Offer { ..offer, recipient: number })
      else => result == page
    }
    none => result.has_heading(language.say(:withdrawn))
      and result.gift_of is none
      and result.choices is [only]
      and only.action == :go(:top)
  }

  at = @surviving_position(language, spot)
    else @surviving_position(language, spot.first_page())
    else return withdrawn(language)
  if spot is :send_gift(_, number) { readdressed(language, @pages[at], number) } else { @pages[at] }
}

fn withdrawn(language: Language) -> Page {
  Page.of(language.say(:withdrawn), [paging.main_menu(language)]) else panic("a phrase fits")
}

// Returns the same Send screen for another number.
fn readdressed(language: Language, page: Page, number: Recipient) -> Page {
  some(:buy(offer)) = page.action_for("1") else panic("a Send screen has an offer")
  send_page(language, offer, number) else panic("every number takes the same room")
}

// Returns the place to save once a spot's page has been shown. The spot may come from an earlier
// menu, but the place names just that page of this one, however the customer reached it.
pub fn Menu.place_of(self, language: Language, spot: Spot) -> Spot {
  // It has the page that they were shown.
  claim @surviving_page_or_start(language, result) == @surviving_page_or_start(language, spot)

  // It has no fingerprint from an earlier menu.
  claim if result is :list_page(_, item, neighbors) { @neighbors.get(item) == neighbors }
  claim if result is :text_page(_, _, _) { @laid_out_page(language, result) is not none }

  // The start of a list or a text is its own place, and so is each of a bundle's screens.
  claim if spot is :top | :inside(_, 0) | :ask_number(_) | :ask_again(_) | :send_gift(_, _) {
    result == spot
  }

  at = @surviving_position(language, spot) else return spot.first_page()
  :entry_key(list, _) | :list_page(list, _, _) = spot else return spot

  // Each of its entries leads to a list's page, and the first is the one that it's saved by.
  first = @first_entries.get(at) else panic("a list's page has an entry")
  place = Spot.list_page(list, first, @neighbors.get(first) else panic("each entry has them"))
  if @surviving_position(language, place) != at { panic("a page's first entry leads to that page") }
  place
}

// Returns none if the spot hasn't survived. Most spots are their own key in `positions`. A later
// page of a text has its edition in that key, so it isn't found once the text has changed.
fn Menu.surviving_position(self, language: Language, spot: Spot) -> Size? {
  if spot is :send_gift(item, _) {
    return @positions.get((language, :send_gift(item, stand_in)))
  }

  :list_page(list, item, neighbors) = spot else return @positions.get((language, spot))
  if not neighbors.share_a_side(try @neighbors.get(item)) { return none }
  @positions.get((language, :entry_key(list, item)))
}

// The claims use the functions below, each of which builds on the one before. They call none of the
// code above.

// The page that has been laid out under just this key, with no allowance for a reload.
spec fn Menu.laid_out_page(self, language: Language, key: Spot) -> Page? {
  @pages.get(try @positions.get((language, key)))
}

// The page of a spot that has survived. More and Back lead to their entry's page as long as one
// side of that entry is unchanged.
spec fn Menu.surviving_page(self, language: Language, spot: Spot) -> Page? {
  if spot is :send_gift(item, _) { return @laid_out_page(language, :send_gift(item, stand_in)) }
  :list_page(list, item, was) = spot else return @laid_out_page(language, spot)
  now = try @neighbors.get(item)
  if now.earlier == was.earlier or now.later == was.later {
    @laid_out_page(language, :entry_key(list, item))
  } else {
    none
  }
}

// That page, or else the first of the spot's list or text.
spec fn Menu.surviving_page_or_start(self, language: Language, spot: Spot) -> Page? {
  @surviving_page(language, spot) else @laid_out_page(language, start_around(spot))
}

spec fn start_around(spot: Spot) -> Spot {
  match spot {
    :top | :entry_key(none, _) | :list_page(none, _, _) => :top
    :entry_key(some(id), _) | :list_page(some(id), _, _) | :inside(id, _) | :text_page(id, _, _) =>
      :inside(id, 0)
    :ask_number(_) | :ask_again(_) => spot
    :send_gift(id, _) => :send_gift(id, stand_in)
  }
}
