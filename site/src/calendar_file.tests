test "a title can't add lines of its own to the file" {
  expect escaped("Eats, Shoots; a\\b\r\nEND:VEVENT") == `Eats\, Shoots\; a\\b\nEND:VEVENT`
}

// RFC 5545 allows no control code in a value, apart from a tab.
test "a control code that was pasted with a title is left out" {
  expect escaped("Middle\u{2}march\t2") == "Middlemarch\t2"
}

test "a long line is folded between characters, and nothing is lost" {
  line = "x" + "é".repeat(each(0, 36, 37, 150))
  expect folded(line).lines().all(part => part.size <= 75)
  expect folded(line).replace("\r\n ", "") == line
}

test "whatever the meetings hold, every line is one that RFC 5545 allows" (
  meetings: List<Meeting>,
) {
  for line in text(meetings, Moment.epoch()).split_text("\r\n") {
    expect line.size <= 75 and line.bytes.all(byte => byte is '\t' | ' '..='~' or byte >= 0x80)
  }
}
