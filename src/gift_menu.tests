// The menu that the tests of gifts start from. It's in English, and has one bundle.
const bundle = `{"type": "bundle", "id": "day", "label": {"am": "ዕለታዊ", "en": "Daily"}, `
  + `"price": 5, "helper": "buy", "gift_helper": "give"}`

pub const with_gift = `{"default_language": "en", "title": {"am": "ሰላም", "en": "Welcome"}, `
  + `"items": [`
  + bundle
  + "]}"

pub fn without_gift(text: Str) -> Text { text.replace(`, "gift_helper": "give"`, "") }

// Returns the menu in Amharic, with a label of this many letters.
pub fn in_amharic(letters: Size) -> Text {
  with_gift.replace(`language": "en"`, `language": "am"`).replace("ዕለታዊ", "ሀ".repeat(letters))
}
