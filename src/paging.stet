// What paging a list and paging a text have in common: dividing parts among pages, and the More and
// Back choices. list_paging.stet and text_paging.stet do the rest.
import ./page { Choice, Spot }
import ./words { Language }

// 9 and 0 always mean More and Back.
pub const more_digit = 9
pub const back_digit = 0

// The part at this position doesn't fit, even on a page of its own.
pub data TooLong { at: Int }

// The parts that one page shows, from `start` up to `end`.
pub data Span { start: Size, end: Size }

// Divides `count` parts among pages, filling each page before it begins the next. A page is
// tried at each size from `max_from` its first part downward, so that should be a close bound.
pub fn split(
  count: Size,
  max_from: pure fn(Size) -> Size,
  fits: pure fn(Span) -> Bool,
) -> List<Span> {
  // Every part is on exactly one page, in order, and no page is empty or overfull.
  claim if succeeds { covers(result, count) }
  claim if succeeds {
    every span in result { fits(span) and span.end - span.start <= max_from(span.start) }
  }

  var spans = List<Span>(), start: Size = 0
  while start < count {
    // The pages so far hold just the parts before `start`.
    invariant covers(spans, start) and start <= count

    // This searches downward, since the last page may fit where a shorter one with More doesn't.
    var end = min(start + max_from(start), count)
    while end > start and not fits(Span { start, end }) { end -= 1 }
    if end == start { fail TooLong { at: start } }

    spans.push(Span { start, end })
    start = end
  }

  spans
}

pub spec fn covers(spans: [Span], count: Int) -> Bool {
  (spans.last()?.end else 0) == count and every i, span in spans {
    span.start < span.end <= count and span.start == if i == 0 { 0 } else { spans[i - 1].end }
  }
}

// The choices are 9 for More and then 0 for Back, each just if it has somewhere to go.
pub spec fn navigates(choices: [Choice], language: Language, more: Spot?, back: Spot?) -> Bool {
  choices.size == (if more is none { 0 } else { 1 }) + (if back is none { 0 } else { 1 })
    and (if more is some(spot) { leads_to(choices[0], 9, language.say(:more), spot) } else { true })
    and (if back is some(spot) {
      leads_to(choices[choices.size - 1], 0, language.say(:back), spot)
    } else {
      true
    })
}

pub spec fn leads_to(choice: Choice, digit: Int, label: [u8], spot: Spot) -> Bool {
  choice.digit == digit and choice.label == label and choice.action == :go(spot)
}

// Returns the More and Back choices, each only if it has somewhere to go.
pub fn navigation(language: Language, more: Spot?, back: Spot?) -> List<Choice> {
  claim navigates(result, language, more, back)

  var choices = List<Choice>()
  if more is some(spot) {
    choices.push(Choice { digit: more_digit, label: language.say(:more), action: :go(spot) })
  }

  if back is some(spot) {
    choices.push(Choice { digit: back_digit, label: language.say(:back), action: :go(spot) })
  }

  choices
}

// This takes Back's place on a page that's outside the menu.
pub fn main_menu(language: Language) -> Choice {
  Choice { digit: back_digit, label: language.say(:main_menu), action: :go(:top) }
}
