// Finds a customer's page in the current menu, which may have been reloaded since their last one.
part of menu

// Returns the page at a spot. If a reload has removed it, its list or text starts again. If that's
// gone too, the customer is told so, and isn't sent to whatever took its place.
pub fn Menu.page(self, language: Language, spot: Spot) -> Page {
  claim match @page_or_start(language, spot) {
    some(page) => match spot {
      :send_gift(_, number) => page.action_for("1") is some(:buy(offer))
        and meaning.is_send_page(result, language, Offer { ..offer, recipient: number })
      else => result == page
    }
    none => result.has_heading(language.say(:withdrawn))
      and result.gift_of is none
      and result.choices is [only]
      and only.action == :go(:top)
  }

  position = @position(language, spot) else @position(language, spot.first_page())
  if position is some(at) {
    return if spot is :send_gift(_, number) {
      readdressed(language, @pages[at], number)
    } else {
      @pages[at]
    }
  }

  Page.of(language.say(:withdrawn), [paging.main_menu(language)]) else panic("a phrase fits")
}

// Returns where a customer is once they've been shown a spot's page. The spot may come from an
// earlier menu, but their place is just that page of this one, however they reached it.
pub fn Menu.place_of(self, language: Language, spot: Spot) -> Spot {
  // It has the page that they were shown.
  claim @page_or_start(language, result) == @page_or_start(language, spot)

  // It has no fingerprint from an earlier menu.
  claim if result is :list_page(_, item, neighbors) { @neighbors.get(item) == neighbors }
  claim if result is :text_page(_, _, _) { @page_at(language, result) is not none }

  // The start of a list or a text is its own place, and so is each of a bundle's screens.
  claim if spot is :top | :inside(_, 0) | :ask_number(_) | :ask_again(_) | :send_gift(_, _) {
    result == spot
  }

  at = @position(language, spot) else return spot.first_page()
  :listing(list, _) | :list_page(list, _, _) = spot else return spot
  first = @first_items.get(at) else panic("a list's page has an entry")
  place = Spot.list_page(list, first, @neighbors.get(first) else panic("each entry has them"))
  if @position(language, place) != at { panic("a page's first entry leads to that page") }
  place
}

fn Menu.position(self, language: Language, spot: Spot) -> Size? {
  if spot is :send_gift(item, _) {
    return @positions.get((language, :send_gift(item, stand_in)))
  }

  :list_page(list, item, neighbors) = spot else return @positions.get((language, spot))
  if not neighbors.share_a_side(try @neighbors.get(item)) { return none }
  @positions.get((language, :listing(list, item)))
}

spec fn Menu.page_or_start(self, language: Language, spot: Spot) -> Page? {
  @page_for(language, spot) else @page_at(language, start_around(spot))
}

// More and Back lead to their entry's page as long as one side of that entry is unchanged.
spec fn Menu.page_for(self, language: Language, spot: Spot) -> Page? {
  if spot is :send_gift(item, _) { return @page_at(language, :send_gift(item, stand_in)) }
  :list_page(list, item, was) = spot else return @page_at(language, spot)
  now = try @neighbors.get(item)
  if now.earlier == was.earlier or now.later == was.later {
    @page_at(language, :listing(list, item))
  } else {
    none
  }
}

// The page that has been laid out for just this spot.
spec fn Menu.page_at(self, language: Language, spot: Spot) -> Page? {
  @pages.get(try @positions.get((language, spot)))
}

spec fn start_around(spot: Spot) -> Spot {
  match spot {
    :top | :listing(none, _) | :list_page(none, _, _) => :top
    :listing(some(id), _) | :list_page(some(id), _, _) | :inside(id, _) | :text_page(id, _, _) =>
      :inside(id, 0)
    :ask_number(_) | :ask_again(_) => spot
    :send_gift(id, _) => :send_gift(id, stand_in)
  }
}
