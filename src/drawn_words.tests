// Words of several kinds of letter, for the tests of paging to generate.

pub table Letter | text: Str {
  latin          | "x"
  escaped        | "€"
  ethiopic       | "ሀ"
  marked         | "ለ\u{135f}"
  flag           | "🇪🇹"
}

type Length = Int where 1 <= it <= 12
pub data Word { letter: Letter, length: Length }

pub fn Word.text(self) -> Text { @letter.text.repeat(@length) }
