// Writes a season's meetings as an iCalendar file (RFC 5545), which calendar apps can import.
import zone
import ../../src/program { Meeting }

// This leaves out the meetings that have no date.
pub fn text(meetings: [Meeting], now: Moment) -> Text {
  var lines: List<Text> = ["BEGIN:VCALENDAR", "VERSION:2.0", "PRODID:-//A Season for Everyone//EN"]
  for meeting in meetings { lines.append(event_lines(meeting, now)) }
  lines.push("END:VCALENDAR")
  lines.map(line => "{folded(line)}\r\n").join("")
}

fn event_lines(meeting: Meeting, now: Moment) -> List<Text> {
  Meeting { book, plan, .. } = meeting
  date = plan.date else return []

  // A time with no zone is taken to be in the calendar's own.
  start = match plan.starts {
    some(starts) => zone.format("DTSTART:%Y%m%dT%H%M%S", date.at(starts))
    none => zone.format("DTSTART;VALUE=DATE:%Y%m%d", date.start_of_day())
  }

  [
    "BEGIN:VEVENT",
    "UID:{escaped(meeting.calendar_id)}",
    "SEQUENCE:{meeting.sequence}",  // Some calendars only update an entry if this is higher.
    zone.format("DTSTAMP:%Y%m%dT%H%M%SZ", now),
    start,
    "SUMMARY:Book club: {escaped(book.title)} by {escaped(book.about.author)}",
    "LOCATION:{escaped(plan.place)}",
    "END:VEVENT",
  ]
}

fn escaped(value: Str) -> Text {
  var safe = ""
  for c in value.chars {
    match c {
      '\\' | ';' | ',' => safe.add("\\{c}")
      '\n' => safe.add(`\n`)

      // The format has no way to write ASCII's other control codes, apart from a tab.
      '\u{0}'..='\u{8}' | '\u{b}'..='\u{1f}' | '\u{7f}' => {}
      else => safe.push_char(c)
    }
  }

  safe
}

// A line may have 75 bytes, and one that starts with a space continues the one before.
fn folded(line: Str) -> Text {
  head = line.first_bytes(74)
  if head.size == line.size { line } else { "{head}\r\n {folded(line[head.size..])}" }
}
