// A season's program, which is what the host publishes.
import browser
import icons { Icon }
import ../../share/direction { isolated }
import ../../src/books { Book }
import ../../src/program { Meeting, Program }
import ./book_views { Cover, byline }
import ./calendar_file
import ./mending_controls { MendingButtons }
import ./plan_views { PlanEditor, WhenAndWhere }
import ./pleased_table { PleasedTable }
import ./wording { Titles }

// `books` are all of the season's nominations.
pub view ProgramView(books: List<Book>, program: Program, is_host: Bool) {
  live titles = Titles(books)

  fn download_calendar() {
    text = calendar_file.text(program.meetings, Clock.now())
    Files.download(File([text], "book-club.ics"))
  }

  <div class="program">
    if not program.is_published {
      <p class="alert warning">
        "This is a preview. Readers can see the rounds now, and will see this once you publish the season."
      </p>
    }
    <div class="row">
      <h2>"What we're reading"</h2>
      if program.meetings.any(meeting => meeting.plan.date is not none) {
        <button class="end" on.click={download_calendar()}>
          <Icon name={icons.calendar_plus}/>"Add to my calendar"
        </button>
      }
    </div>
    <ol class="meetings">
      for meeting in program.meetings {
        <MeetingCard meeting={meeting} titles={@titles} program={program} is_host={is_host}/>
      }
    </ol>
    <PleasedTable program={program}/>
  </div>
}

view MeetingCard(meeting: Meeting, titles: Titles, program: Program, is_host: Bool) {
  var is_arranging = false

  <li class="paper">
    <Cover book={meeting.book}/>
    <div class="about">
      <p class="eyebrow">"Meeting {meeting.number}"</p>
      <h3>{isolated(meeting.book.title)}</h3>
      <p>{byline(meeting.book)}</p>
      if meeting.replaced is some(replaced) {
        <small class="replaced">
          "Replaces {titles.of(replaced.book)}: {isolated(replaced.reason)}"
        </small>
      }
      <small class="fans muted">{wording.ticked_by(meeting.fans, program.shares.size)}</small>
      <WhenAndWhere plan={meeting.plan}/>
      if is_host {
        <MendingButtons program={program} meeting={meeting} titles={titles}/>
      }
    </div>
    if is_host {
      <button
        class="arrange link small"
        aria-label="Arrange meeting {meeting.number}"
        on.click={@is_arranging = true}
      >
        "Arrange"
      </button>
    }
    if @is_arranging {
      <PlanEditor season_id={program.season_id} meeting={meeting} on.close={@is_arranging = false}/>
    }
  </li>
}
