// The format of a menu file. README.md describes it, and sample/menu.json is an example.
import json { Json }
import ./false_choice
import ./page { Price }
import ./words { Language }

// A name is safe as a file's name and as a command's argument.
pub type Name = Text where is_name(it), "must be letters, digits, - or _, and not begin with - or _"

fn is_name(text: Str) -> Bool {
  text.get(0) is some(first)
    and (first.is_letter() or first.is_digit())
    and text.bytes.all(byte => byte.is_letter() or byte.is_digit() or byte is '-' | '_')
}

type Wording = Text
  where is_wording(it), "can't be blank, or have a control character other than \\n",
    is_ucs2(it), "can't have a character above U+FFFF, such as an emoji"

fn is_wording(text: Str) -> Bool {
  not text.is_blank() and text.chars.all(char => char == '\n' or not char.is_unsafe_to_print())
}

// The rule is here, and not on a Screen, because saved sessions may have screens that break it.
fn is_ucs2(text: Str) -> Bool { text.chars.all(char => Int(char) <= 0xFFFF) }

pub data Translated { am: Wording, en: Wording }

pub fn Translated.text_in(self, language: Language) -> Str {
  match language {
    :am => @am
    :en => @en
  }
}

// A label is also the heading of its item's page. A second line could pass for a choice too.
pub type Label = Translated
  where is_label(it.am) and is_label(it.en),
    "must be one line, and not one that would pass for a choice"

fn is_label(text: Str) -> Bool {
  not text.has('\n') and not false_choice.passes_for_any_choice(text)
}

pub type Prose = Translated
  where is_prose(it.am) and is_prose(it.en), "has a line that would pass for More or Back"

fn is_prose(text: Str) -> Bool { not false_choice.any_line_passes_for_navigation(text) }

pub type Items = List<Item> where it.size > 0, "can't be empty"

pub data MenuFile { default_language: Language, title: Label, items: Items }
pub data Submenu { id: Name, label: Label, items: Items }
pub data Bundle { id: Name, label: Label, price: Price, helper: Name, gift_helper: Name? = none }
pub data Notice { id: Name, label: Label, text: Prose }
pub data LanguageSwitch { id: Name, label: Label, language: Language }

pub type Item = menu(Submenu) | bundle(Bundle) | text(Notice) | language(LanguageSwitch)

pub Item is Json { tag = :member("type") }
pub MenuFile is Json

pub fn Item.id(self) -> Str {
  match self {
    :menu(submenu) => submenu.id
    :bundle(bundle) => bundle.id
    :text(notice) => notice.id
    :language(switch) => switch.id
  }
}
