// When and where a meeting is held, and the dialog in which a host says so.
import editing { Draft }
import icons { Icon }
import locale
import widgets/dialog
import ../../share/direction { isolated }
import ../../src/plans { Plan }
import ../../src/program { Meeting }
import ./form_fields { DraftField, Field }

fn when(plan: Plan) -> Text {
  day = if plan.date is some(date) {
    "{locale.date(date, :short_weekday)}, {locale.date(date)}"
  } else {
    "No date yet"
  }

  if plan.starts is some(starts) { "{day} · {locale.time(starts)}" } else { day }
}

pub view WhenAndWhere(plan: Plan) {
  <div class="plan">
    <p class="when" class.muted={plan.date is none}><Icon name={icons.calendar}/>{when(plan)}</p>
    if not plan.place.is_blank() {
      <p class="where"><Icon name={icons.map_pin}/>{isolated(plan.place)}</p>
    }
  </div>
}

pub view PlanEditor(season_id: Text, meeting: Meeting, on.close) {
  var draft = Draft.of(meeting.plan)

  <dialog.Dialog aria-label="Arrange the meeting" on.close={on.close()}>
    <form
      edits={edit @draft}
      key={meeting.number}
      on.submit={
        await Server.plans.arrange(season_id, meeting.number, form)
        on.close()
      }
    >
      <h2>"Meeting {meeting.number}: {isolated(meeting.book.title)}"</h2>
      <Field label="Date" type="date" value={edit @draft.date}/>
      <Field label="Time" type="time" value={edit @draft.starts}/>
      <DraftField label="Place" draft={edit @draft.place} enter={editing.enter}/>
      <footer>
        <button type="button" on.click={on.close()}>"Cancel"</button>
        <button class="primary">"Save"</button>
      </footer>
    </form>
  </dialog.Dialog>
}
