// Splits a list into pages.
import fnv
import ./page { Action, Choice, Neighbors, Page, Spot }
import ./paging { Span, covers, navigates, navigation, split }
import ./words { Language }

// 9 and 0 are More and Back, which leaves 1 to 8 for the entries.
const max_entries_per_page = 8

pub data Entry { item: Text, label: Text, action: Action, neighbors: Neighbors }

// Returns the neighbors of each of a list's items.
pub fn neighbors_of(ids: [Text]) -> List<Neighbors> {
  var all = List.filled(ids.size, Neighbors { earlier: 0, later: 0 })
  for at in 1..ids.size {
    all[at].earlier = fnv.hash_64("{ids[at - 1]} ", all[at - 1].earlier)
  }

  for at in reverse 1..ids.size { all[at - 1].later = fnv.hash_64("{ids[at]} ", all[at].later) }
  all
}

// A list of entries under a title. Back leads from its first page to `parent`.
pub data Listing { language: Language, id: Text?, title: Text, entries: List<Entry>, parent: Spot? }

pub data ListPage { page: Page, span: Span }

// The page has the title, and then these entries, each with its whole label and its own action.
// More leads to the entry after them, and Back to the one before, or else out of the list.
pub spec fn Listing.is_page(self, page: Page, span: Span) -> Bool {
  count = span.end - span.start
  span.start < span.end <= @entries.size
    and count <= page.choices.size
    and page.has_heading(@title)
    and page.gift_of is none
    and (every index in 0..count {
      choice = page.choices[index]
      entry = @entries[span.start + index]
      choice.digit == index + 1 and choice.label == entry.label and choice.action == entry.action
    })
    and navigates(
      page.choices[count..],
      @language,
      more: if span.end < @entries.size { @spot_of(span.end) } else { none },
      back: if span.start > 0 { @spot_of(span.start - 1) } else { @parent },
    )
}

spec fn Listing.spot_of(self, at: Int) -> Spot? {
  entry = try @entries.get(at)
  some(:list_page(@id, entry.item, entry.neighbors))
}

fn Listing.spot(self, entry: Entry) -> Spot { :list_page(@id, entry.item, entry.neighbors) }

fn Listing.page(self, span: Span) -> Page? {
  require span.start < span.end

  claim if result is some(page) { @is_page(page, span) }

  var choices = List<Choice>()
  for index, entry in @entries[span.start..span.end] {
    choices.push(Choice { digit: index + 1, label: entry.label, action: entry.action })
  }

  more = @entries.get(span.end).map(next => @spot(next))
  back: Spot? = if span.start == 0 { @parent } else { @spot(@entries[span.start - 1]) }
  Page.of(@title, choices + navigation(@language, more, back))
}

// Each page repeats the title, and numbers its entries from 1.
pub fn Listing.pages(self) -> List<ListPage> {
  // Every entry is on exactly one page, in order.
  claim if succeeds { covers(result.map(listed => listed.span), @entries.size) }
  claim if succeeds {
    every listed in result { @is_page(listed.page, listed.span) }
  }

  spans = split(@entries.size, _ => max_entries_per_page, span => @page(span) is not none)
  spans.map(span => ListPage {
    page: @page(span) else panic("split only returns spans that fit"),
    span,
  })
}
