// The daemon's own words. Everything else that a customer reads comes from the menu file.

pub type Language = am | en

pub table Phrase | en: Str | am: Str {
  more           | "More"  | "ቀጣይ"
  back           | "Back"  | "ተመለስ"
}

pub fn Language.say(self, phrase: Phrase) -> Text {
  match self {
    :am => phrase.am
    :en => phrase.en
  }
}
