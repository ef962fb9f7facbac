// The buttons and dialogs with which a host mends a program. Each question holds still while it's
// asked, so that the server can refuse an answer if the program has changed meanwhile.
import calls { CallError, Seen }
import widgets/dialog
import ../../share/direction { isolated }
import ../../src/mending { Offer, Reason }
import ../../src/program { Meeting, Program, Replaced, Version }
import ./book_views { Cover, byline }
import ./form_fields { Field }
import ./wording { Titles }

fn version_of(program: Program) -> Seen<Version> {
  // allow(unchecked-edit): each question names the books, as they are in the program that it's given
  Seen.of(Version { season_id: program.season_id, revision: program.revision })
}

pub view MendingButtons(program: Program, meeting: Meeting, titles: Titles) {
  var offer: Offer? = none
  var is_swapping = false
  live title = titles.of(meeting.book)

  fn take_back(replaced: Replaced) {
    (seen, dropped) = (version_of(program), titles.of(replaced.book))
    detail = "{dropped} will return to meeting {meeting.number}. The extra round and its reason will go, and {@title} will be a candidate again."
    if await dialog.confirm("Take back {@title}?", detail, accept: "Take it back") {
      await Server.mending.take_back(seen)
    }
  }

  <div class="row mending">
    <button
      class="small"
      aria-label="Replace {@title}"
      on.click={@offer = await Server.mending.offer(program.season_id, meeting.book.id)}
    >
      "Replace"
    </button>
    if program.meetings.size > 1 {
      <button class="small" aria-label="Swap {@title}" on.click={@is_swapping = true}>
        "Swap"
      </button>
    }
    if meeting.replaced is some(replaced) and replaced.is_latest {
      <button class="small" aria-label="Take back {@title}" on.click={await take_back(replaced)}>
        "Take back"
      </button>
    }
  </div>
  if @offer is some(first_offer) {
    <ReplaceDialog first_offer={first_offer} titles={titles} on.close={@offer = none}/>
  }
  if @is_swapping {
    <SwapDialog
      program={program}
      number={meeting.number}
      titles={titles}
      on.close={@is_swapping = false}
    />
  }
}

// A dialog's question, which is out of date once the server has refused an answer because the
// program changed. The next press then saves nothing, but asks about the program as it is now.
helper question() {
  pub var is_out_of_date = false

  pub fn answer(save: fn() fails CallError, ask_again: fn() fails CallError) {
    if @is_out_of_date {
      await ask_again()
      @is_out_of_date = false
      return
    }

    await save() catch error {
      @is_out_of_date = error.code == "changed_elsewhere"
      fail error
    }
  }
}

view ReplaceDialog(first_offer: Offer, titles: Titles, on.close) {
  var offer = first_offer
  live asking = question()
  live title = titles.of(@offer.dropped)

  fn save(reason: Reason) {
    // allow(unchecked-edit): no refresh changes the offer, which is what the dialog shows
    await Server.mending.replace(Seen.of(@offer), reason)
    await on.close()
  }

  fn ask_again() {
    @offer = await Server.mending.offer(@offer.version.season_id, @offer.dropped.id)
  }

  fn submit(reason: Reason) {
    await @asking.answer(() => await save(reason), () => await ask_again())
  }

  <dialog.Dialog aria-label="Replace a book" on.close={on.close()}>
    <form on.submit={await submit(form)}>
      <h2>"Replace {@title}"</h2>
      if not @asking.is_out_of_date {
        <div class="incoming">
          <Cover book={@offer.incoming}/>
          <hgroup aria-live="polite">
            <p>"An extra round on the same ballots would give meeting {@offer.meeting} to"</p>
            <h3>{isolated(@offer.incoming.title)}</h3>
            <p>{byline(@offer.incoming)}</p>
          </hgroup>
        </div>
      }
      <Field label="Why is {@title} being dropped?" name="reason" required autocomplete="off"/>
      <p class="muted">"Every reader will see this, with the extra round."</p>
      <Choices accept="Replace it" asking={@asking} on.cancel={on.close()}/>
    </form>
  </dialog.Dialog>
}

view SwapDialog(program: Program, number: Int, titles: Titles, on.close) {
  var asked = program
  live asking = question()

  fn save(second: Int) {
    await Server.mending.swap(version_of(@asked), number, second)
    await on.close()
  }

  fn ask_again() { @asked = program }

  fn submit(second: Int) {
    await @asking.answer(() => await save(second), () => ask_again())
  }

  <dialog.Dialog aria-label="Swap two books" on.close={on.close()}>
    <form on.submit={await submit(form)}>
      <h2>"Meeting {number}: {titles.of(@asked.meetings[number - 1].book)}"</h2>
      <label>
        "Swap books with"
        <select name="second">
          for other in @asked.meetings if other.number != number {
            <option value="{other.number}">
              "Meeting {other.number}: {titles.of(other.book)}"
            </option>
          }
        </select>
      </label>
      <p class="muted">"Each meeting keeps its date, time and place."</p>
      <Choices accept="Swap them" asking={@asking} on.cancel={on.close()}/>
    </form>
  </dialog.Dialog>
}

view Choices(accept: Str, asking: question, on.cancel) {
  <footer>
    <button type="button" on.click={on.cancel()}>"Cancel"</button>
    <button class="primary">
      if asking.is_out_of_date { "Try again" } else { {accept} }
    </button>
  </footer>
}
