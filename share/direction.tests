import unicode

test isolated {
  "Emma"                   => "Emma"
  "雪国\n?"                => "雪国\n?"
  "\u{202e}nnA"            => "nnA"
  "עמוס עוז"               => "\u{2068}עמוס עוז\u{2069}"
  "\u{202d}محفوظ"          => "\u{2068}محفوظ\u{2069}"
  "١٩٨٤"                   => "\u{2068}١٩٨٤\u{2069}"

  // Its own marks stay, but can't reach outside it.
  "\u{2067}C++ קל\u{2069}" => "\u{2068}\u{2067}C++ קל\u{2069}\u{2069}"
  "\u{2069}a\u{2067}b"     => "\u{2068}a\u{2067}b\u{2069}\u{2069}"
  "א\u{2029}ב"             => "\u{2068}א ב\u{2069}"
}

test "every letter of a right-to-left script is isolated" {
  set_time_limit(2m)
  scripts: List<unicode.Script> = [
    :hebrew, :arabic, :syriac, :thaana, :nko, :samaritan, :mandaic, :adlam, :phoenician,
  ]
  for code in 0..=0x1ffff {
    c = Char.of(u32(code)) else continue
    if unicode.is_letter(c) and scripts.has(unicode.script(c)) {
      expect isolated("a{c}") == "\u{2068}a{c}\u{2069}"
    }
  }
}
