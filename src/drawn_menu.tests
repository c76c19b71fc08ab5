// Draws menus for other tests. Each item's wording begins with its id, so that a test can tell from
// a screen's text alone which item it shows.
import random { Rng }
import ./menu { Menu }
import ./menu_file { Bundle, Item, LanguageSwitch, MenuFile, Notice, Submenu, Translated }
import ./page { Birr }
import ./test_menus { load, text_of }
import ./words { Language }

pub data DrawnMenu { file: MenuFile, loaded: Frozen<Menu> }

// Two menus have many ids in common, with different orders, wordings and prices.
pub fn draw(edit rng: Rng) -> DrawnMenu {
  inner = Item.menu(Submenu {
    id: "inner",
    label: label("inner", edit rng),
    items: bundles("a", 4, edit rng),
  })

  listed = shuffled(bundles("b", 12, edit rng) + [inner], edit rng)
  text = Translated {
    am: "terms" + " ውል".repeat(rng.below(60)),
    en: "terms" + " apply".repeat(rng.below(60)),
  }

  others: List<Item> = [
    :menu(Submenu { id: "outer", label: label("outer", edit rng), items: listed }),
    :text(Notice { id: "terms", label: label("terms", edit rng), text }),
    :language(LanguageSwitch { id: "am", label: label("am", edit rng), language: :am }),
    :language(LanguageSwitch { id: "en", label: label("en", edit rng), language: :en }),
  ]

  file = MenuFile {
    default_language: Language.all[rng.below(2)],
    title: Translated { am: "ሰላም", en: "Hello" },
    items: shuffled(others + bundles("c", 3, edit rng), edit rng),
  }

  DrawnMenu { file, loaded: load(text_of(file)) }
}

// These are short enough that any title fits on a page with any entry, as a menu file requires.
fn label(id: Str, edit rng: Rng) -> Translated {
  Translated {
    am: "{id} ጥ{"ቅ".repeat(rng.below(16))}",
    en: "{id} x{["x", "€"][rng.below(2)].repeat(rng.below(30))}",
  }
}

// Returns at least one of the bundles that have this prefix.
fn bundles(prefix: Str, most: Size, edit rng: Rng) -> List<Item> {
  var items = List<Item>()
  for number in 0..most {
    if number > 0 and rng.below(4) == 0 { continue }
    id = "{prefix}{number}"
    price = Birr.units(rng.below(2000) * [1, 10, 100][rng.below(3)])
    items.push(:bundle(Bundle { id, label: label(id, edit rng), price, helper: "sell-{id}" }))
  }

  shuffled(items, edit rng)
}

fn shuffled(take items: List<Item>, edit rng: Rng) -> List<Item> {
  var all = items
  rng.shuffle(edit all)
  all
}

// Returns every item under these, each before those that it holds.
pub fn flatten(items: [Item]) -> List<Item> {
  items.flat_map(
    item => [copy item] + if item is :menu(submenu) { flatten(submenu.items) } else { [] }
  )
}

pub fn first_word(text: Str) -> Text { text.words().first() else panic("no wording is blank") }
