// What both the server and the page know about a season.

pub const max_meetings = 24

pub type MeetingCount = Int where 1 <= it <= max_meetings, "Choose from 1 to 24 meetings."

// A season goes through these in order.
pub type Stage = nominating | voting | closed | published

pub table Stage.is_voting_over(self) -> Bool {
  :nominating or :voting => false
  :closed or :published  => true
}
