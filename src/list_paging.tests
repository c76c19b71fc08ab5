import ./drawn_words { Word }
import ./paging { TooLong }

fn listing_of(language: Language, labels: [Text]) -> Listing {
  ids = List.filled_by(labels.size, i => "item-{i}")
  neighbors = neighbors_of(ids)
  entries = List.filled_by(labels.size, i => {
    Entry {
      item: ids[i],
      label: labels[i],
      action: :go(:inside(ids[i], 0)),
      neighbors: neighbors[i],
    }
  })

  Listing { language, id: "data", title: "Data", entries, parent: :top }
}

fn screens_of(listing: Listing) -> List<Text> {
  listing.pages().map(listed => copy listed.page.screen.text)
}

test "a page lists at most eight entries" {
  expect screens_of(listing_of(:en, ["a", "b", "c", "d", "e", "f", "g", "h", "i"])) == [
    "Data\n1. a\n2. b\n3. c\n4. d\n5. e\n6. f\n7. g\n8. h\n9. More\n0. Back",
    "Data\n1. i\n0. Back",
  ]
}

test "an Amharic entry moves to the next page if it would halve this one" {
  long = "x".repeat(100)
  expect screens_of(listing_of(:en, [long, "አማርኛ"]))
    == ["Data\n1. {long}\n9. More\n0. Back", "Data\n1. አማርኛ\n0. Back"]
}

test "the last page uses the room that More would take" {
  expect screens_of(listing_of(:en, ["x".repeat(161), "y"])).map(text => text.size) == [182]
}

test "an entry that can't fit is refused, and not shortened" {
  expect listing_of(:am, ["ሀ", "ለ".repeat(70)]).pages() fails TooLong { at: 1 }
}

test "following More reads every entry once, beside the digit that opens it" (
  language: Language,
  labels: List<Word>,
) {
  listing = listing_of(language, labels.map(Word.text))
  pages = listing.pages()
  var seen = 0
  for number, listed in pages {
    for line in listed.page.screen.text.lines()[1..] {
      (key, label) = line.cut_text(". ")
      action = listed.page.action_for(key)
      match key {
        "9" => expect action
          == :go(:list_page("data", "item-{seen}", listing.entries[seen].neighbors))
        "0" if number == 0 => expect action == :go(:top)
        "0" => expect action is some(:go(:list_page(some("data"), item, _)))
          and item == "item-{pages[number - 1].span.end - 1}"
        else => {
          expect label == labels[seen].text() and action == :go(:inside("item-{seen}", 0))
          seen += 1
        }
      }
    }

    expect (listed.page.action_for("9") is none) == (seen == labels.size)
  }

  expect seen == labels.size
}
