// A season while it takes nominations.
import calls
import editing { Draft }
import icons { Icon }
import widgets/dialog
import widgets/toasts
import ../../share/direction { isolated }
import ../../src/books { Book, Nomination }
import ../../src/history { OtherSeason }
import ./book_views { Blurb, Cover }
import ./form_fields { DraftField, DraftTextArea, Field }
import ./wording { Titles }

pub view Nominations(
  season_id: Text,
  nominations: List<Nomination>,
  other_seasons: List<OtherSeason>,
) {
  live titles = Titles(nominations.map(it => it.book))

  <div class="nominating">
    <NominationForm season_id={season_id}/>
    <div class="stack">
      <hgroup>
        <h2>"On the table so far"</h2>
        <p>"If two books tie in the count, the earlier nomination wins."</p>
      </hgroup>
      if nominations.is_empty() { <p class="empty">"No books yet. Yours can be the first."</p> }
      <ol tabindex="-1">
        for place, nomination in nominations key nomination.book.id {
          <NominationRow
            season_id={season_id}
            nomination={nomination}
            title={@titles.at(place)}
            other_seasons={other_seasons}
          />
        }
      </ol>
    </div>
  </div>
}

view NominationForm(season_id: Text) {
  <form
    class="paper"
    on.submit={
      await Server.books.nominate(season_id, form)
      form.reset()
      toasts.show("Your book is on the table.", kind: :success)
    }
  >
    <h2>"Nominate a book"</h2>
    <Field label="Title" name="title" required autocomplete="off"/>
    <Field label="Author" name="author" required autocomplete="off"/>
    <Field label="Pages (optional)" name="pages" inputmode="numeric" autocomplete="off"/>
    <div><label>"Why this one? (optional)" <textarea name="pitch"></textarea></label></div>
    <button class="primary">"Nominate it"</button>
  </form>
}

view NominationRow(
  season_id: Text,
  nomination: Nomination,
  title: Text,
  other_seasons: List<OtherSeason>,
) {
  live book = nomination.book
  live decision = calls.deciding_on(@book)
  var is_editing = false

  fn withdraw() {
    detail = "If it's nominated again, it goes to the end of the list."
    if await dialog.confirm("Withdraw {title}?", detail, accept: "Withdraw", is_destructive: true) {
      await Server.books.withdraw(season_id, @decision.seen)
    }
  }

  <li>
    <Cover book={@book}/>
    <Blurb nomination={nomination} other_seasons={other_seasons}/>
    <div class="buttons">
      if nomination.may_edit {
        <button
          class="ghost icon"
          aria-label="Edit {title}"
          data-tip="Edit"
          on.click={@is_editing = true}
        >
          <Icon name={icons.pencil}/>
        </button>
      }
      if nomination.may_withdraw {
        <button
          class="ghost icon"
          aria-label="Withdraw {title}"
          data-tip="Withdraw"
          on.click={await withdraw()}
        >
          <Icon name={icons.trash_2}/>
        </button>
      }
    </div>
    if @is_editing {
      <BookEditor season_id={season_id} book={@book} on.close={@is_editing = false}/>
    }
  </li>
}

view BookEditor(season_id: Text, book: Book, on.close) {
  var draft = Draft.of(book.about)

  <dialog.Dialog aria-label="Edit your nomination" on.close={on.close()}>
    <form
      edits={edit @draft}
      key={book.id}
      on.submit={
        await Server.books.update(season_id, book.id, form)
        on.close()
      }
    >
      <hgroup>
        <h2>{isolated(book.title)}</h2>
        <p>"To change the title, withdraw the book and nominate it again."</p>
      </hgroup>
      <DraftField label="Author" draft={edit @draft.author} enter={editing.enter} required/>
      <Field label="Pages (optional)" value={edit @draft.pages} inputmode="numeric"/>
      <DraftTextArea
        label="Why this one? (optional)"
        draft={edit @draft.pitch}
        enter={editing.enter}
      />
      <footer>
        <button type="button" on.click={on.close()}>"Cancel"</button>
        <button class="primary">"Save"</button>
      </footer>
    </form>
  </dialog.Dialog>
}
