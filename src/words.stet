// The daemon's own words. Everything else that a customer reads comes from the menu file.

pub type Language = am | en

pub table Phrase | en: Str                             | am: Str {
  more           | "More"                              | "ቀጣይ"
  back           | "Back"                              | "ተመለስ"
  main_menu      | "Main menu"                         | "ዋና ማውጫ"
  buy            | "Buy"                               | "ግዛ"
  price          | "Price"                             | "ዋጋ"
  birr           | "Br"                                | "ብር"
  withdrawn      | "That choice is no longer offered." | "ይህ ምርጫ አሁን አይገኝም።"
}

pub fn Language.say(self, phrase: Phrase) -> Text {
  match self {
    :am => phrase.am
    :en => phrase.en
  }
}
