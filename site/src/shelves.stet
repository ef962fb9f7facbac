// What the first screen shows of the published seasons.
import locale
import time
import ../../share/direction { isolated }
import ../../src/program { Meeting, Shelf }
import ../../src/seasons { Overview }
import ./book_views { Cover, byline }
import ./plan_views { WhenAndWhere }
import ./stages
import ./wording

// Returns the soonest meeting that's today or later, and its season's id.
fn next_meeting(shelves: [Shelf], today: time.Date) -> (Text, Meeting)? {
  shelves
    .flat_map(shelf => shelf.meetings.map(meeting => (shelf.season_id, meeting)))
    .filter(((_, meeting)) => meeting.plan.date is some(date) and date >= today)
    .min_by(
      ((_, meeting)) => (
        meeting.plan.date else today,
        meeting.plan.starts?.ms_since_midnight() else 0,
      )
    )
}

fn how_soon(days: Int) -> Text {
  match days {
    0 => "today"
    1 => "tomorrow"
    else => "in {days} days"
  }
}

pub view NextMeeting(shelves: List<Shelf>) {
  var today = locale.local_date(Clock.now())

  // A screen may be left open overnight.
  task follow_date {
    loop {
      await sleep(1m)
      @today = locale.local_date(Clock.now())
    }
  }

  if @today is some(today)
      and next_meeting(shelves, today) is some((season_id, meeting))
      and meeting.plan.date is some(date) {
    <div class="next paper">
      <Cover book={meeting.book}/>
      <div class="stack">
        <p class="eyebrow">"We meet {how_soon(date.day_number() - today.day_number())}"</p>
        <hgroup>
          <h2><a href="/seasons/{season_id}">{isolated(meeting.book.title)}</a></h2>
          <p>{byline(meeting.book)}</p>
        </hgroup>
        <WhenAndWhere plan={meeting.plan}/>
      </div>
    </div>
  }
}

pub view SeasonShelf(overview: Overview, shelf: Shelf) {
  <article class="card stack">
    <div class="row">
      <hgroup>
        <h2>{isolated(overview.season.details.name)}</h2>
        <p>
          if shelf.pleased_me is some(count) {
            "You ticked {count} of its {wording.books(shelf.meetings.size)}."
          } else {
            {wording.figures(overview)}
          }
        </p>
      </hgroup>
      <a class="button end" href="/seasons/{shelf.season_id}">{stages.invitation(:published)}</a>
    </div>
    <ol>
      for meeting in shelf.meetings {
        <li>
          <Cover book={meeting.book}/>
          <span class="sr-only">{wording.title_and_author(meeting.book)}</span>
        </li>
      }
    </ol>
  </article>
}
