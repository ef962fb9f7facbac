// Keeps what someone typed from changing the order of the words around it.

const first_strong_isolate = '\u{2068}'
const end_of_isolate = '\u{2069}'

// What to draw for text that someone typed. It reads in its own direction, and stands among other
// words as one piece. It's text and not a <bdi>, so that it suits a tooltip or a message too.
pub fn isolated(typed: Str) -> Text {
  plain = without_overrides(typed)
  if not has_any(plain, can_reorder) { return plain }

  // Its own isolates have to be paired, or they'd end this one early or keep it open.
  var inside = "", open_isolates = 0
  for c in plain.chars {
    if c is '\u{2066}'..='\u{2068}' { open_isolates += 1 }
    if c == end_of_isolate {
      if open_isolates == 0 { continue }
      open_isolates -= 1
    }

    inside.push_char(if ends_paragraph(c) { ' ' } else { c })
  }

  "{first_strong_isolate}{inside}{"{end_of_isolate}".repeat(open_isolates + 1)}"
}

// For text that stands alone, and can't have marks around it, as in a field or an avatar.
pub fn without_overrides(typed: Str) -> Text {
  typed.replace("\u{202d}", "").replace("\u{202e}", "")
}

fn has_any(text: Str, test: fn(Char) -> Bool) -> Bool {
  for c in text.chars {
    if test(c) { return true }
  }

  false
}

// These are the blocks that Unicode keeps for right-to-left scripts, and its controls of direction.
fn can_reorder(c: Char) -> Bool {
  c is '\u{590}'..='\u{8ff}' | '\u{fb1d}'..='\u{fdff}' | '\u{fe70}'..='\u{fefe}'
    | '\u{10800}'..='\u{10fff}' | '\u{1e800}'..='\u{1efff}' | '\u{200f}' | '\u{202a}'..='\u{202c}'
    | '\u{2066}'..='\u{2069}'
}

// The end of a paragraph ends every isolate in it.
fn ends_paragraph(c: Char) -> Bool {
  c is '\n' | '\r' | '\u{1c}'..='\u{1e}' | '\u{85}' | '\u{2029}'
}
