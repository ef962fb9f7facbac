// A season's program, which is what the host publishes.
import ../../src/program { Meeting, Program }
import ./book_views { Cover, byline }
import ./pleased_table { PleasedTable }
import ./wording

pub view ProgramView(program: Program) {
  <div class="program">
    if not program.is_published {
      <p class="alert warning">
        "This is a preview. Readers can see the rounds now, and will see this once you publish the season."
      </p>
    }
    <ol class="meetings">
      for meeting in program.meetings {
        <MeetingCard meeting={meeting} voters={program.shares.size}/>
      }
    </ol>
    <PleasedTable program={program}/>
  </div>
}

view MeetingCard(meeting: Meeting, voters: Int) {
  <li class="paper">
    <Cover book={meeting.book}/>
    <div class="about">
      <p class="eyebrow">"Meeting {meeting.number}"</p>
      <h3>{meeting.book.title}</h3>
      <p>{byline(meeting.book)}</p>
      <small class="fans muted">"Ticked by {meeting.fans} of {wording.readers(voters)}"</small>
    </div>
  </li>
}
