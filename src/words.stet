// The daemon's own words. Everything else that a customer reads comes from the menu file.

pub type Language = am | en

pub table Phrase  | en: Str                                     | am: Str {
  more            | "More"                                      | "ቀጣይ"
  back            | "Back"                                      | "ተመለስ"
  main_menu       | "Main menu"                                 | "ዋና ማውጫ"
  buy             | "Buy"                                       | "ግዛ"
  gift            | "Gift"                                      | "ስጦታ"
  ask_number      | "Enter the recipient's number."             | "የተቀባዩን ቁጥር ያስገቡ።"
  ask_again       | "Enter a number like 09xxxxxxxx."           | "እንደ 09xxxxxxxx ያለ ቁጥር ያስገቡ።"
  for_number      | "For"                                       | "ለ"
  send            | "Send"                                      | "ላክ"
  over_limit      | "That is over your daily gift limit."       | "ከዕለታዊ የስጦታ ገደብዎ በላይ ነው።"
  price           | "Price"                                     | "ዋጋ"
  birr            | "Br"                                        | "ብር"
  withdrawn       | "That choice is no longer offered."         | "ይህ ምርጫ አሁን አይገኝም።"
  expired         | "The session timed out. Please dial again." | "ጊዜው አልፏል። እባክዎ እንደገና ይደውሉ።"
  resume_question | "Continue where you left off?"              | "ካቆሙበት መቀጠል ይፈልጋሉ?"
  resume          | "Continue"                                  | "ቀጥል"
  last_purchase   | "Your last purchase:"                       | "የመጨረሻ ግዢዎ፦"
  in_progress     | "In progress. Dial again for the result."   | "በሂደት ላይ ነው። ውጤቱን ለማየት እንደገና ይደውሉ።"
  bought          | "Purchase complete."                        | "ግዢው ተሳክቷል።"
  no_balance      | "Your balance is too low."                  | "በቂ ቀሪ ሂሳብ የለዎትም።"
  not_bought      | "Purchase failed. You were not charged."    | "ግዢው አልተሳካም። ሂሳብዎ አልተቀነሰም።"
  cannot_receive  | "That number can't receive it. You were not charged." | "ቁጥሩ መቀበል አይችልም። ሂሳብዎ አልተቀነሰም።"
  unconfirmed     | "Not confirmed. Check your balance."        | "ግዢው አልተረጋገጠም። ቀሪ ሂሳብዎን ይመልከቱ።"
}

pub fn Language.say(self, phrase: Phrase) -> Text {
  match self {
    :am => phrase.am
    :en => phrase.en
  }
}
