import ./keystrokes { Name, letters, typed }

fn matches(a: Str, b: Str) -> Bool { key(a) == key(b) }

test matches {
  "Stanisław Lem", "STANISLAW LEM"           => true
  "Jo Nesbø", "Jo Nesbo"                     => true
  "Đặng Thùy Trâm", "Dang Thuy Tram"         => true
  "Işık İpek", "IŞIK ipek"                   => true
  "Straße", "STRASSE"                        => true
  "Οδυσσεύς", "ΟΔΥΣΣΕΎΣ"                     => true
  "「雪国」", "雪　国"                       => true
  "かぎ", "かき\u{3099}"                     => true

  // Marks in other scripts count, and so do symbols.
  "かき", "かぎ"                             => false
  "мой", "мои"                               => false
  "कल", "काल"                                => false
  "Aか", "Aが"                               => false
  "C++", "C"                                 => false
  "🐋", "🐋!"                                => true
  "🐋", "🐙"                                 => false

  // Nothing more is guessed.
  "Austen", "Jane Austen"                    => false
  "The Hobbit", "Hobbit, The"                => false
  "Pride & Prejudice", "Pride and Prejudice" => false
  "Müller", "Mueller"                        => false
  "Æsop", "Aesop"                            => false

  // With only punctuation, just the spaces at the ends and the length of a gap are ignored.
  "?", "!"                                   => false
  "? !", " ?  ! "                            => true
  "? !", "?!"                                => false
  "'", "’"                                   => false
}

test "no character that can't be printed tells two names apart, and each letter or digit does" {
  set_time_limit(2m)
  for code in 0..=0x10ffff {
    c = Char.of(u32(code)) else continue
    if unicode.category(c) is :unassigned | :private_use { continue }
    if not unicode.is_printable(c) or unicode.is_default_ignorable(c) {
      expect matches("a{c}b", "ab")
    } else if (unicode.is_letter(c) or unicode.is_digit(c)) and c != 'ʼ' {
      expect not matches("a{c}b", "ab")
    }
  }
}

test "a name needs a character that can be printed, and any letter, digit or punctuation will do" {
  set_time_limit(2m)
  for code in 0..=0x10ffff {
    c = Char.of(u32(code)) else continue
    if unicode.category(c) is :unassigned | :private_use { continue }
    if not unicode.is_printable(c) or unicode.is_default_ignorable(c) or "{c}".is_blank() {
      expect not is_visible("{c} {c}")
    } else if unicode.category(c).label[0] is 'L' | 'N' | 'P' {
      expect is_visible(" {c}\u{ad}")
    }
  }
}

test "among punctuation, every space makes a gap, and nothing else that's invisible counts" {
  set_time_limit(2m)
  for code in 0..=0x10ffff {
    c = Char.of(u32(code)) else continue
    if unicode.category(c) is :unassigned | :private_use or is_visible("{c}") { continue }
    expect matches("{c}?{c}{c}!{c}", if c.is_space() { "? !" } else { "?!" })
    expect matches("{c} ? {c} ! {c}", "? !")
  }
}

test "two names match just when they have the same letters" (names: List<Name>) {
  for a in names {
    for b in names {
      expect matches(typed(a), typed(b)) == (letters(a) == letters(b))
    }
  }
}
