// When two titles, or two authors, count as the same.
import unicode

// Two names match if their keys are equal. A key leaves out capitals, spaces, punctuation and the
// accents on Latin letters.
pub fn key(name: Str) -> Text {
  folded = unicode.name_key(name)
  var kept = "", follows_latin = false
  for c in unicode.nfd(folded).chars {
    if is_spacing(c) or is_punctuation(c) { continue }

    // In other scripts a mark can make another word, as it does in かき and かぎ.
    if follows_latin and unicode.mark_category(c) is not none { continue }
    follows_latin = unicode.script(c) is :latin
    kept.push_char(plain_letter(c))
  }

  // A name that's only punctuation has nothing else to be known by.
  if kept.is_empty() { marks_and_gaps(folded) } else { kept }
}

// Leaves out the invisible characters and the spaces at the ends, and makes each gap one space.
fn marks_and_gaps(name: Str) -> Text {
  var kept = ""
  for c in name.chars {
    if c.is_space() { kept.push(' ') } else if not is_spacing(c) { kept.push_char(c) }
  }

  kept.words().list().join(" ")
}

// Whether it has anything but spaces, invisible characters and control codes.
pub fn is_visible(name: Str) -> Bool {
  for c in name.chars {
    if not is_spacing(c) { return true }
  }

  false
}

// Pasted text can bring in characters that nobody sees, such as a space of no width. Unicode calls
// the last two symbols, but one stands for a missing picture, and the other is a Braille space.
fn is_spacing(c: Char) -> Bool {
  c.is_space()
    or unicode.is_default_ignorable(c)
    or unicode.category(c) is :control | :format
    or c is '\u{fffc}' | '\u{2800}'
}

// Symbols aren't punctuation, so C++ isn't C. The exceptions are those that get typed for an
// apostrophe.
fn is_punctuation(c: Char) -> Bool {
  unicode.category(c).label.starts_with("P") or c is '`' | '´' | 'ʼ'
}

// Unicode doesn't split these into a letter and its accent.
table plain_letter(c: Char) -> Char {
  'đ'        => 'd'
  'ħ'        => 'h'
  'ı'        => 'i'
  'ł' or 'ŀ' => 'l'
  'ø'        => 'o'
  'ŧ'        => 't'
  else       => c
}
