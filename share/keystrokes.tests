// Names for generated tests. A name is drawn as its letters and how each was typed, so a test knows
// which names match without asking `spelling.key`.

pub type Letter = e | l | two | ki | gi

pub data Keystroke { letter: Letter, form: u8, gap: u8 }

pub type Name = List<Keystroke> where 1 <= it.size <= 2

table forms(letter: Letter) -> List<Text> {
  :e   => ["e", "E", "ë", "É", "e\u{308}", "ệ", "E\u{302}\u{323}"]
  :l   => ["l", "L", "ł", "Ł", "ľ"]
  :two => ["2"]
  :ki  => ["き"]
  :gi  => ["ぎ", "き\u{3099}"]
}

const gaps: List<Text> = [
  "",
  " ",
  ". ",
  "'",
  "’",
  "´",
  "-",
  "—",
  "_",
  "…",
  "(",
  ")",
  "«",
  "。",
  "\t",
  "\u{a0}",
  "\u{200b}",
]

pub fn letters(name: Name) -> List<Letter> { name.map(it => it.letter) }

pub fn typed(name: Name) -> Text {
  name.map(it => pick(forms(it.letter), it.form) + pick(gaps, it.gap)).join("")
}

fn pick(choices: [Text], drawn: Int) -> Text { choices[drawn % choices.size] }
