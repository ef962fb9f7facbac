// The buttons and dialogs with which a host mends a program. Each question holds still while it's
// asked, so that the server can refuse an answer if the program has changed meanwhile.
import calls { CallError, Seen }
import widgets/dialog
import ../../share/direction { isolated }
import ../../src/mending { Offer, Reason }
import ../../src/program { Meeting, Program, Replaced, Version }
import ./book_views { Cover, byline }
import ./form_fields { Field }
import ./wording { Titles }

fn version_of(program: Program) -> Seen<Version> {
  // allow(unchecked-edit): each question names the books, as they are in the program that it's given
  Seen.of(Version { season_id: program.season_id, revision: program.revision })
}

fn is_out_of_date(error: CallError) -> Bool { error.code == "changed_elsewhere" }

pub view MendingButtons(program: Program, meeting: Meeting, titles: Titles) {
  var offer: Offer? = none
  var is_swapping = false
  live title = titles.of(meeting.book)

  fn take_back(replaced: Replaced) {
    (seen, dropped) = (version_of(program), titles.of(replaced.book))
    detail = "{dropped} will return to meeting {meeting.number}. The extra round and its reason will go, and {@title} will be a candidate again."
    if await dialog.confirm("Take back {@title}?", detail, accept: "Take it back") {
      await Server.mending.take_back(seen)
    }
  }

  <div class="row mending">
    <button
      class="small"
      aria-label="Replace {@title}"
      on.click={@offer = await Server.mending.offer(program.season_id, meeting.book.id)}
    >
      "Replace"
    </button>
    if program.meetings.size > 1 {
      <button class="small" aria-label="Swap {@title}" on.click={@is_swapping = true}>
        "Swap"
      </button>
    }
    if meeting.replaced is some(replaced) and replaced.is_latest {
      <button class="small" aria-label="Take back {@title}" on.click={await take_back(replaced)}>
        "Take back"
      </button>
    }
  </div>
  if @offer is some(first_offer) {
    <ReplaceDialog first_offer={first_offer} titles={titles} on.close={@offer = none}/>
  }
  if @is_swapping {
    <SwapDialog
      program={program}
      number={meeting.number}
      titles={titles}
      on.close={@is_swapping = false}
    />
  }
}

view ReplaceDialog(first_offer: Offer, titles: Titles, on.close) {
  var offer = first_offer
  var must_ask_again = false
  live title = titles.of(@offer.dropped)

  fn submit(reason: Reason) {
    if @must_ask_again {
      @offer = await Server.mending.offer(@offer.version.season_id, @offer.dropped.id)
      @must_ask_again = false
      return
    }

    // allow(unchecked-edit): no refresh changes the offer, which is what the dialog shows
    await Server.mending.replace(Seen.of(@offer), reason) catch error {
      @must_ask_again = is_out_of_date(error)
      fail error
    }

    await on.close()
  }

  <dialog.Dialog aria-label="Replace a book" on.close={on.close()}>
    <form on.submit={await submit(form)}>
      <h2>"Replace {@title}"</h2>
      if not @must_ask_again {
        <div class="incoming">
          <Cover book={@offer.incoming}/>
          <hgroup aria-live="polite">
            <p>"An extra round on the same ballots would give meeting {@offer.meeting} to"</p>
            <h3>{isolated(@offer.incoming.title)}</h3>
            <p>{byline(@offer.incoming)}</p>
          </hgroup>
        </div>
      }
      <Field label="Why is {@title} being dropped?" name="reason" required autocomplete="off"/>
      <p class="muted">"Every reader will see this, with the extra round."</p>
      <Choices accept="Replace it" must_ask_again={@must_ask_again} on.cancel={on.close()}/>
    </form>
  </dialog.Dialog>
}

view SwapDialog(program: Program, number: Int, titles: Titles, on.close) {
  var asked = program
  var must_ask_again = false

  fn submit(second: Int) {
    if @must_ask_again {
      (@asked, @must_ask_again) = (program, false)
      return
    }

    await Server.mending.swap(version_of(@asked), number, second) catch error {
      @must_ask_again = is_out_of_date(error)
      fail error
    }

    await on.close()
  }

  <dialog.Dialog aria-label="Swap two books" on.close={on.close()}>
    <form on.submit={await submit(form)}>
      <h2>"Meeting {number}: {titles.of(@asked.meetings[number - 1].book)}"</h2>
      <label>
        "Swap books with"
        <select name="second">
          for other in @asked.meetings if other.number != number {
            <option value="{other.number}">
              "Meeting {other.number}: {titles.of(other.book)}"
            </option>
          }
        </select>
      </label>
      <p class="muted">"Each meeting keeps its date, time and place."</p>
      <Choices accept="Swap them" must_ask_again={@must_ask_again} on.cancel={on.close()}/>
    </form>
  </dialog.Dialog>
}

view Choices(accept: Str, must_ask_again: Bool, on.cancel) {
  <footer>
    <button type="button" on.click={on.cancel()}>"Cancel"</button>
    <button class="primary">
      if must_ask_again { "Try again" } else { {accept} }
    </button>
  </footer>
}
