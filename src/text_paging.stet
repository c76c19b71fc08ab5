// Splits a text into pages. Sessions are saved with a page's number, so read edition.stet before
// you change where a page breaks, here or in text_words.stet.
import ./edition { edition_of }
import ./false_choice
import ./page { Fingerprint, Page, Spot }
import ./paging { Span, TooLong, navigates, navigation, split }
import ./text_words { Extent, across }
import ./words { Language }

// No screen's UTF-8 is larger than 182 of é. This only shortens the search for a page's end.
const max_screen_size = 2 * 182

// The text of an item, to be read a page at a time.
pub type Article { language: Language, item: Text, text: Text, parent: Spot, edition: Fingerprint }

pub fn Article.new(language: Language, item: Str, text: Str, parent: Spot) -> Article {
  Article { language, item, text: text.trim(), parent, edition: edition_of(language, text) }
}

pub fn Article.spot(self, number: Int) -> Spot {
  if number == 0 { :inside(@item, 0) } else { :text_page(@item, number, @edition) }
}

fn Article.page(self, body: Extent, number: Int, has_more: Bool) -> Page? {
  more: Spot? = if has_more { @spot(number + 1) } else { none }
  back: Spot = if number == 0 { @parent } else { @spot(number - 1) }
  Page.of(body.within(@text).trim(), navigation(@language, more, back))
}

fn Article.fits(self, body: Extent, has_more: Bool) -> Bool {
  body.end - body.start <= max_screen_size and @page(body, 0, has_more) is not none
}

// Returns the parts that a page may end after. They're whole words, except that a word too long
// for any page comes as its characters. White space is never a part, so a page only shows what's
// between two of its own.
fn Article.parts(self) -> List<Extent> {
  var parts = List<Extent>()
  text_words.for_each_word(@text, word => {
    if @fits(across(word), has_more: true) { parts.push(across(word)) } else { parts.extend(word) }
  })

  @keep_outer_spaces(edit parts)
  parts
}

// No page breaks at a text's two ends, so a wide or no-break space is kept there if it has room.
fn Article.keep_outer_spaces(self, edit parts: [Extent]) {
  if parts.is_empty() { return }
  all = Extent { start: 0, end: @text.size }
  first = Extent { ..parts[0], start: 0 }
  if @fits(first, has_more: true) or @fits(all, has_more: false) { parts[0] = first }

  last = Extent { ..parts[parts.size - 1], end: @text.size }
  if @fits(last, has_more: false) { parts[parts.size - 1] = last }
}

// A page that began at the 9 of "dial 9. Then wait" would seem to offer it.
fn Article.starts_with_false_choice(self, parts: [Extent]) -> Bool {
  first = parts.first() else return false
  false_choice.first_line_passes_for_navigation(@text[first.start..])
}

// A break can make a false choice on either side of it. The next page may start with one, or this
// page may end with one, if it cuts a long word that begins a line with "0.5".
fn Article.break_makes_false_choice(self, parts: [Extent], span: Span) -> Bool {
  @starts_with_false_choice(parts[span.end..])
    or false_choice.any_line_passes_for_navigation(
      across(parts[span.start..span.end]).within(@text)
    )
}

// Returns how many of these a page has room for. Only the last page does without More.
fn Article.room_for(self, rest: [Extent]) -> Size {
  if @fits(across(rest), has_more: false) { return rest.size }
  rest.partition_point(last => @fits(across([rest[0], last]), has_more: true))
}

pub fn Article.pages(self) -> List<Page> {
  // More and Back lead to the pages on each side, and Back from the first leaves the text.
  claim if succeeds {
    every number, page in result {
      page.gift_of is none
        and navigates(
          page.choices,
          @language,
          more: if number + 1 < result.size { @spot(number + 1) } else { none },
          back: if number > 0 { @spot(number - 1) } else { @parent },
        )
    }
  }

  parts = @parts()
  if @starts_with_false_choice(parts) { fail TooLong { at: 0 } }
  spans = split(
    parts.size,
    start => @room_for(parts[start..]),
    span => not @break_makes_false_choice(parts, span) and @page_of(parts, span, 0) is not none,
  )

  List.filled_by(spans.size, number => {
    @page_of(parts, spans[number], number) else panic("a page's number takes no room")
  })
}

fn Article.page_of(self, parts: [Extent], span: Span, number: Int) -> Page? {
  @page(across(parts[span.start..span.end]), number, has_more: span.end < parts.size)
}
