// The dialogs in which a host starts a season and edits one.
import editing { Draft }
import router
import widgets/dialog
import ../../src/hosting
import ../../src/seasons { Season }
import ./form_fields { DraftField, Field }

pub view NewSeasonDialog(on.close) {
  <dialog.Dialog aria-label="A new season" on.close={on.close()}>
    <form
      on.submit={
        id = await Server.hosting.start(form)
        router.push("/seasons/{id}")
      }
    >
      <h2>"A new season"</h2>
      <Field label="Name" name="name" placeholder="Long winter evenings" required autofocus/>
      <Field label="Meetings" name="meetings" type="number" value="6" required/>
      <p class="muted">
        "Each meeting gets one book. You can change the number until voting closes."
      </p>
      <footer>
        <button type="button" on.click={on.close()}>"Cancel"</button>
        <button class="primary">"Open nominations"</button>
      </footer>
    </form>
  </dialog.Dialog>
}

pub view SeasonEditor(season: Season, on.close) {
  var draft = Draft.of(season.details)
  live is_fixed = season.stage.is_voting_over()

  <dialog.Dialog aria-label="Edit the season" on.close={on.close()}>
    <form
      edits={edit @draft}
      key={season.id}
      on.submit={
        await Server.hosting.update(season.id, form)
        on.close()
      }
    >
      <h2>"Edit the season"</h2>
      <DraftField label="Name" draft={edit @draft.name} enter={editing.enter} required autofocus/>
      <Field
        label="Meetings"
        type="number"
        value={edit @draft.meetings}
        readonly={@is_fixed}
        required
      />
      if @is_fixed {
        <p class="muted">"The number of meetings was fixed when voting closed."</p>
      }
      <footer>
        <button type="button" on.click={on.close()}>"Cancel"</button>
        <button class="primary">"Save"</button>
      </footer>
    </form>
  </dialog.Dialog>
}
