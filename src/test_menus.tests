// The menus that tests start from, each as the text of its file. src/drawn_menu.tests draws others.
// A valid menu is built from menu_file's types, and a mistake is made by editing a menu's text.
import json
import ./menu { Menu }
import ./menu_file { Bundle, Item, MenuFile, Name, Notice, Submenu, Translated }
import ./page { Price, Spot }
import ./words { Language }

const sample_bytes: [u8] = embed "../sample/menu.json"

// The sample's own default is Amharic.
pub const sample: Text = sample_bytes.utf8_lossy()

pub const english_sample: Text =
  sample.replace(`"default_language": "am"`, `"default_language": "en"`)

// The menus below name the sample's two helpers too.
pub const buy_helper = "buy-bundle"
pub const gift_helper = "gift-bundle"

pub fn load(text: Str) -> Frozen<Menu> {
  Frozen.of(menu.parse(text) catch e { panic("{e}") })
}

// Returns the file's mistake, or "accepted".
pub fn verdict_on(text: Str) -> Text {
  _ = menu.parse(text) catch e { return "{e}" }
  "accepted"
}

pub fn text_of(file: MenuFile) -> Text { json.encode_deep(file) }

fn sample_file() -> MenuFile {
  json.decode<MenuFile>(sample) catch e { panic("{e}") }
}

// Returns the sample with this help in one language, whether or not a menu may have it.
pub fn sample_with_help(language: Language, help: Str) -> Text {
  [_, _, :text(notice), ..] = sample_file().items else panic("the sample has a help")
  sample.replace(json.encode(copy notice.text.text_in(language)), json.encode(copy help))
}

// Returns each screen of that help, by following More.
pub fn help_screens(language: Language, help: Str) -> List<Text> {
  loaded = menu.parse(sample_with_help(language, help))
  var screens = List<Text>(), spot = Spot.inside("help", 0)
  loop {
    page = loaded.page_to_show(language, spot)
    screens.push(page.screen.text)
    some(:go(more)) = page.action_for("9") else return screens
    spot = more
  }
}

// Returns the sample with other items in its list of data bundles.
pub fn sample_with_data(new_items: fn([Item]) -> List<Item>) -> Text {
  var file = sample_file()
  :menu(list) = copy file.items[0] else panic("the sample begins with a list")
  file.items[0] = :menu(Submenu { ..list, items: new_items(list.items) })
  text_of(file)
}

pub fn bundle(id: Name, label: Str, price: Price = 5) -> Item {
  :bundle(Bundle { id, label: in_both(label), price, helper: buy_helper })
}

fn in_both(text: Str) -> Translated { Translated { am: text, en: text } }

fn menu_of(item: Item, language: Language, title: Translated = in_both("Welcome")) -> Text {
  text_of(MenuFile { default_language: language, title, items: [item] })
}

// Returns a menu whose one item is a text of these words.
pub fn text_menu(written: [Text], language: Language = :en) -> Text {
  text = in_both(written.join(" "))
  menu_of(:text(Notice { id: "only", label: in_both("Only"), text }), language)
}

// Returns a menu whose one item is a list with a bundle for each letter, three to a page in
// English.
pub fn list_menu(letters: Str, language: Language = :en) -> Text {
  width = if language is :en { 40 } else { 12 }
  items = letters.char_list().map(letter => bundle("{letter}", "{letter}".repeat(width)))
  menu_of(:menu(Submenu { id: "only", label: in_both("Only"), items }), language)
}

// Returns a menu whose one item is a bundle that can be given. With `amharic_letters`, the menu is
// in Amharic, and the bundle's label is that long.
pub fn gift_menu(
  id: Name = "day",
  price: Price = 5,
  can_be_given: Bool = true,
  amharic_letters: Size? = none,
) -> Text {
  label = Translated {
    am: amharic_letters.map(count => "ሀ".repeat(count)) else "ዕለታዊ",
    en: "Daily",
  }

  var daily = Bundle { id, label, price, helper: buy_helper }
  if can_be_given { daily.gift_helper = gift_helper }
  language: Language = if amharic_letters is none { :en } else { :am }
  menu_of(:bundle(daily), language, title: Translated { am: "ሰላም", en: "Welcome" })
}
