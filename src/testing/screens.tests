// Helpers that read back what a page shows.
import test_tabs { BrowserTab, css }
import server/scenarios { wait }

// The lines of history on the card that has this number, in the list of nominations or on the
// ballot.
pub fn lines_on(tab: BrowserTab, number: Int) -> List<Text> {
  tab.texts(css(":is(.nominating li, .choice):nth-child({number}) .history"))
}

// Whether this is the round that's marked, and its cover and label are wholly in sight in the
// row of rounds.
pub fn row_marks(tab: BrowserTab, label: Str) -> Bool {
  marked = ".row-of-rounds [aria-selected=true]"
  row = tab.bounding_box(css(".row-of-rounds"))
  tab.name_of(css(marked)) == label
    and tab.bounding_boxes(css("{marked}, {marked} .cover"))
        .count(box => row.x <= box.x and box.x + box.width <= row.x + row.width)
      == 2
}

// ## The calendar

// `details` are the lines that say when and where it is, and for which book.
pub data Entry { identity: Text, sequence: Int, details: List<Text> }

// Lets the latest change reach the tab, and downloads its calendar.
pub fn downloaded_file(tab: BrowserTab) -> Text {
  wait(2s)
  tab.click("Add to my calendar")
  (tab.downloads().last() else never).text()
}

pub fn downloaded(tab: BrowserTab) -> List<Entry> {
  var entries = List<Entry>()
  for line in downloaded_file(tab).split_text("\r\n") {
    (name, some(value)) = line.cut(':') else continue
    match name {
      "UID" => entries.push(Entry { identity: value, sequence: 0, details: [] })
      "SEQUENCE" => entries[entries.size - 1].sequence = value.to_int() else never
      "DTSTART" | "DTSTART;VALUE=DATE" | "SUMMARY" | "LOCATION" =>
        entries[entries.size - 1].details.push(line)
      else => {}
    }
  }

  entries
}
