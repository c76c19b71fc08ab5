// A loaded menu. menu_layout.stet fills it with pages, and menu_lookup.stet finds a customer's page
// among them.
part menu_layout, menu_lookup

import error
import io
import json
import system
import ./list_paging { Entry, Listing }
import ./meaning
import ./menu_file { Bundle, Item, Items, Label, MenuFile }
import ./page { Action, Choice, Neighbors, Offer, Page, Price, Spot, start_of }
import ./paging
import ./recipient { Recipient }
import ./text_paging { Article }
import ./words { Language, Phrase }

// Every number takes the same room, so a Send screen is laid out for this one, and is drawn again
// for each recipient.
const stand_in: Recipient = "251900000000"

pub type Menu {
  pub readonly default_language: Language,
  pub readonly pages: List<Page> = [],
  // Where each spot's page is. A page of a list is here under the `entry_key` of each entry on it.
  positions: Map<(Language, Spot), Size> = Map(),
  // For each item's id, what's on each side of it. That tells whether a `list_page` has survived.
  neighbors: Map<Text, Neighbors> = Map(),
  // For the position of each page of a list, the id of its first entry. That gives the page's
  // place.
  first_entries: Map<Size, Text> = Map(),
}
  claim every _, at in @positions { at < @pages.size }

pub fn load(file: Path) -> Menu fails error.Error | io.Error { parse(io.read_text(file)) }

pub fn parse(text: Str) -> Menu fails error.Error {
  file = json.decode_strict<MenuFile>(text) catch e { fail error.other("{e}") }
  var ids = Set<Text>()
  check_unique_ids(file.items, edit ids)
  lay_out(file)
}

fn check_unique_ids(items: [Item], edit seen: Set<Text>) fails error.Error {
  for item in items {
    if not seen.add(item.id()) { fail error.other("two items have the id {item.id()}") }
    if item is :menu(submenu) { check_unique_ids(submenu.items, edit seen) }
  }
}
