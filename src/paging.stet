// Splits a long list or a long text into pages.
import fnv
import ./edition { edition_of }
import ./false_choice
import ./page { Action, Choice, Fingerprint, Neighbors, Page, Spot }
import ./text_words { Extent, across }
import ./words { Language }

// 9 and 0 always mean More and Back, which leaves 1 to 8 for a list's entries.
pub const more_digit = 9
pub const back_digit = 0
const max_entries_per_page = 8

// No screen's UTF-8 is larger than 182 of é. This only shortens the search for a page's end.
const max_screen_size = 2 * 182

pub data Entry { item: Text, label: Text, action: Action, neighbors: Neighbors }

// Returns the neighbors of each of a list's items.
pub fn neighbors_of(ids: [Text]) -> List<Neighbors> {
  var all = List.filled(ids.size, Neighbors { earlier: 0, later: 0 })
  for at in 1..ids.size {
    all[at].earlier = fnv.hash_64("{ids[at - 1]} ", all[at - 1].earlier)
  }

  for at in reverse 1..ids.size { all[at - 1].later = fnv.hash_64("{ids[at]} ", all[at].later) }
  all
}

// The part at this position doesn't fit, even on a page of its own.
pub data TooLong { at: Int }

// The parts that one page shows, from `start` up to `end`.
pub data Span { start: Size, end: Size }

// Divides `count` parts among pages, filling each page before it begins the next. A page is
// tried at each size from `max_from` its first part downward, so that should be a close bound.
fn split(count: Size, max_from: pure fn(Size) -> Size, fits: pure fn(Span) -> Bool) -> List<Span> {
  // Every part is on exactly one page, in order, and no page is empty or overfull.
  claim if succeeds { covers(result, count) }
  claim if succeeds {
    every span in result { fits(span) and span.end - span.start <= max_from(span.start) }
  }

  var spans = List<Span>(), start: Size = 0
  while start < count {
    // The pages so far hold just the parts before `start`.
    invariant covers(spans, start) and start <= count

    // This searches downward, since the last page may fit where a shorter one with More doesn't.
    var end = min(start + max_from(start), count)
    while end > start and not fits(Span { start, end }) { end -= 1 }
    if end == start { fail TooLong { at: start } }

    spans.push(Span { start, end })
    start = end
  }

  spans
}

pub spec fn covers(spans: [Span], count: Int) -> Bool {
  (spans.last()?.end else 0) == count and every i, span in spans {
    span.start < span.end <= count and span.start == if i == 0 { 0 } else { spans[i - 1].end }
  }
}

// The choices are 9 for More and then 0 for Back, each just if it has somewhere to go.
pub spec fn navigates(choices: [Choice], language: Language, more: Spot?, back: Spot?) -> Bool {
  choices.size == (if more is none { 0 } else { 1 }) + (if back is none { 0 } else { 1 })
    and (if more is some(spot) { leads_to(choices[0], 9, language.say(:more), spot) } else { true })
    and (if back is some(spot) {
      leads_to(choices[choices.size - 1], 0, language.say(:back), spot)
    } else {
      true
    })
}

pub spec fn leads_to(choice: Choice, digit: Int, label: [u8], spot: Spot) -> Bool {
  choice.digit == digit and choice.label == label and choice.action == :go(spot)
}

// Returns the More and Back choices, each only if it has somewhere to go.
pub fn navigation(language: Language, more: Spot?, back: Spot?) -> List<Choice> {
  claim navigates(result, language, more, back)

  var choices = List<Choice>()
  if more is some(spot) {
    choices.push(Choice { digit: more_digit, label: language.say(:more), action: :go(spot) })
  }

  if back is some(spot) {
    choices.push(Choice { digit: back_digit, label: language.say(:back), action: :go(spot) })
  }

  choices
}

// This takes Back's place on a page that's outside the menu.
pub fn main_menu(language: Language) -> Choice {
  Choice { digit: back_digit, label: language.say(:main_menu), action: :go(:top) }
}

// A list of entries under a title. Back leads from its first page to `parent`.
pub data Listing { language: Language, id: Text?, title: Text, entries: List<Entry>, parent: Spot? }

pub data ListPage { page: Page, span: Span }

// The page has the title, and then these entries, each with its whole label and its own action.
// More leads to the entry after them, and Back to the one before, or else out of the list.
pub spec fn Listing.is_page(self, page: Page, span: Span) -> Bool {
  count = span.end - span.start
  span.start < span.end <= @entries.size
    and count <= page.choices.size
    and page.has_heading(@title)
    and page.gift_of is none
    and (every index in 0..count {
      choice = page.choices[index]
      entry = @entries[span.start + index]
      choice.digit == index + 1 and choice.label == entry.label and choice.action == entry.action
    })
    and navigates(
      page.choices[count..],
      @language,
      more: if span.end < @entries.size { @spot_of(span.end) } else { none },
      back: if span.start > 0 { @spot_of(span.start - 1) } else { @parent },
    )
}

spec fn Listing.spot_of(self, at: Int) -> Spot? {
  entry = try @entries.get(at)
  some(:list_page(@id, entry.item, entry.neighbors))
}

fn Listing.spot(self, entry: Entry) -> Spot { :list_page(@id, entry.item, entry.neighbors) }

fn Listing.page(self, span: Span) -> Page? {
  require span.start < span.end

  claim if result is some(page) { @is_page(page, span) }

  var choices = List<Choice>()
  for index, entry in @entries[span.start..span.end] {
    choices.push(Choice { digit: index + 1, label: entry.label, action: entry.action })
  }

  more = @entries.get(span.end).map(next => @spot(next))
  back: Spot? = if span.start == 0 { @parent } else { @spot(@entries[span.start - 1]) }
  Page.of(@title, choices + navigation(@language, more, back))
}

// Each page repeats the title, and numbers its entries from 1.
pub fn Listing.pages(self) -> List<ListPage> {
  // Every entry is on exactly one page, in order.
  claim if succeeds { covers(result.map(listed => listed.span), @entries.size) }
  claim if succeeds {
    every listed in result { @is_page(listed.page, listed.span) }
  }

  spans = split(@entries.size, _ => max_entries_per_page, span => @page(span) is not none)
  spans.map(span => ListPage {
    page: @page(span) else panic("split only returns spans that fit"),
    span,
  })
}

// The text of an item, to be read a page at a time.
pub type Article { language: Language, item: Text, text: Text, parent: Spot, edition: Fingerprint }

pub fn Article.new(language: Language, item: Str, text: Str, parent: Spot) -> Article {
  Article { language, item, text: text.trim(), parent, edition: edition_of(language, text) }
}

pub fn Article.spot(self, number: Int) -> Spot {
  if number == 0 { :inside(@item, 0) } else { :text_page(@item, number, @edition) }
}

fn Article.page(self, body: Extent, number: Int, has_more: Bool) -> Page? {
  more: Spot? = if has_more { @spot(number + 1) } else { none }
  back: Spot = if number == 0 { @parent } else { @spot(number - 1) }
  Page.of(body.within(@text).trim(), navigation(@language, more, back))
}

fn Article.fits(self, body: Extent, has_more: Bool) -> Bool {
  body.end - body.start <= max_screen_size and @page(body, 0, has_more) is not none
}

// Returns the parts that a page may end after. They're whole words, except that a word too long
// for any page comes as its characters. White space is never a part, so a page only shows what's
// between two of its own.
fn Article.parts(self) -> List<Extent> {
  var parts = List<Extent>()
  text_words.for_each_word(@text, word => {
    if @fits(across(word), has_more: true) { parts.push(across(word)) } else { parts.extend(word) }
  })

  @keep_outer_spaces(edit parts)
  parts
}

// No page breaks at a text's two ends, so a wide or no-break space is kept there if it has room.
fn Article.keep_outer_spaces(self, edit parts: [Extent]) {
  if parts.is_empty() { return }
  all = Extent { start: 0, end: @text.size }
  first = Extent { ..parts[0], start: 0 }
  if @fits(first, has_more: true) or @fits(all, has_more: false) { parts[0] = first }

  last = Extent { ..parts[parts.size - 1], end: @text.size }
  if @fits(last, has_more: false) { parts[parts.size - 1] = last }
}

// A page that began at the 9 of "dial 9. Then wait" would seem to offer it.
fn Article.starts_with_false_choice(self, parts: [Extent]) -> Bool {
  first = parts.first() else return false
  false_choice.first_line_passes_for_navigation(@text[first.start..])
}

// A break can make a false choice on either side of it. The next page may start with one, or this
// page may end with one, if it cuts a long word that begins a line with "0.5".
fn Article.break_makes_false_choice(self, parts: [Extent], span: Span) -> Bool {
  @starts_with_false_choice(parts[span.end..])
    or false_choice.any_line_passes_for_navigation(
      across(parts[span.start..span.end]).within(@text)
    )
}

// Returns how many of these a page has room for. Only the last page does without More.
fn Article.room_for(self, rest: [Extent]) -> Size {
  if @fits(across(rest), has_more: false) { return rest.size }
  rest.partition_point(last => @fits(across([rest[0], last]), has_more: true))
}

pub fn Article.pages(self) -> List<Page> {
  // More and Back lead to the pages on each side, and Back from the first leaves the text.
  claim if succeeds {
    every number, page in result {
      page.gift_of is none
        and navigates(
          page.choices,
          @language,
          more: if number + 1 < result.size { @spot(number + 1) } else { none },
          back: if number > 0 { @spot(number - 1) } else { @parent },
        )
    }
  }

  parts = @parts()
  if @starts_with_false_choice(parts) { fail TooLong { at: 0 } }
  spans = split(
    parts.size,
    start => @room_for(parts[start..]),
    span => not @break_makes_false_choice(parts, span) and @page_of(parts, span, 0) is not none,
  )

  List.filled_by(spans.size, number => {
    @page_of(parts, spans[number], number) else panic("a page's number takes no room")
  })
}

fn Article.page_of(self, parts: [Extent], span: Span, number: Int) -> Page? {
  @page(across(parts[span.start..span.end]), number, has_more: span.end < parts.size)
}
