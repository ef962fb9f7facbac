import test_tabs { css }
import server/scenarios { TestClient, anonymous, becomes_true, wait }
import ../share/season { MeetingCount }
import ./books { About }
import ./main { play }
import ./testing/accounts { invited, joined, reader, signed_in }
import ./testing/club {
  book_called, close, new_season, nomination, opening, seen_now, vote, voting_season,
}

test "a host starts a season, edits it and deletes it, and a reader's screen follows"
    with scenarios, test_tabs {
  play(() => {
    (host, ann) = (signed_in("host").open_tab("/"), reader("ann").open_tab("/"))
    expect ann.has_text(css(".empty"), "There are no seasons yet.")
    expect not ann.is_visible("New season")
    host.click("New season")
    host.type("Name", "Spring")
    host.type("Meetings", "25")
    host.click("Open nominations")
    expect host.is_visible("Choose from 1 to 24 meetings.")
    host.type("Meetings", "4")
    host.click("Open nominations")
    expect becomes_true(5s, () => ann.is_visible("4 meetings · 0 nominations"))

    ann.visit(host.address())
    expect not ann.is_visible("More for the host")
    host.click("More for the host")
    host.click("Edit the season…")
    host.type("Meetings", "1")
    host.click("Save")
    expect becomes_true(5s, () => ann.is_visible("1 meeting · 0 nominations"))

    host.click("More for the host")
    host.click("Delete the season…")
    host.click("Delete")
    expect host.address() == "/"
    expect becomes_true(5s, () => ann.is_visible("That season doesn't exist, or has been deleted."))
  })
}

test "a reader can't start, edit or delete a season, and outsiders can't see one" with scenarios {
  play(() => {
    (id, ann) = (new_season(signed_in("host"), 2), reader("ann"))
    seen = seen_now(ann, id)
    longer = Details { name: "Spring", meetings: 9 }
    expect ann.send(Server.hosting.start(longer)) fails e and e.kind is :forbidden
    expect ann.send(Server.hosting.update(id, Edit.of(seen.value.details, longer))) fails e
      and e.kind is :forbidden
    expect ann.send(Server.hosting.delete(seen)) fails e and e.kind is :forbidden
    expect joined("mal").send(Server.seasons.one(id)) fails e and e.code == "waiting"
    expect anonymous().send(Server.seasons.one(id)) fails e and e.kind is :signed_out
  })
}

test "one host's edit doesn't undo another's" with scenarios {
  play(() => {
    (host, (cohost, _)) = (signed_in("host"), invited("ann", :host))
    id = new_season(host, 2)
    shown = Details { name: "Spring", meetings: 2 }
    _ = host.send(Server.hosting.update(id, Edit.of(shown, Details { ..shown, meetings: 5 })))
    renaming = Server.hosting.update(id, Edit.of(shown, Details { ..shown, name: "Fall" }))
    expect cohost.send(renaming) fails e and e.code == "changed_elsewhere"
    expect seen_now(host, id).value.details.meetings == 5
  })
}

test "voting opens once there's a choice, and a book for each meeting" with scenarios, test_tabs {
  play(() => {
    host = signed_in("host")
    id = new_season(host, 3)
    host.send(nomination(id, "Emma"))
    expect host.send(opening(host, id)) fails e and e.message == "A vote needs at least two books."
    host.send(nomination(id, "Dune"))
    expect host.send(opening(host, id)) fails e
      and e.message == "3 meetings need 3 books, and there are only 2."
    host.send(nomination(id, "Kim"))
    expect reader("ann").send(opening(host, id)) fails e and e.kind is :forbidden
    tab = host.open_tab("/seasons/{id}")
    tab.click("Open voting")
    tab.click("Open it")
    expect tab.texts(css("[aria-current=step]")) == ["Vote"]
  })
}

type LateChange = nominated | withdrawn | replaced | edited

test "voting doesn't open on books that changed while the host was being asked"
    with scenarios, test_tabs {
  late = each(LateChange.all)
  play(() => {
    (host, ann) = (signed_in("host"), reader("ann"))
    id = new_season(host, 2)
    for title in ["Emma", "Dune", "Kim"] { ann.send(nomination(id, title)) }
    tab = host.open_tab("/seasons/{id}")
    tab.click("Open voting")
    expect tab.has_text(css("dialog"), "the list of 3 books will be final")

    kim = book_called(ann, id, "Kim")
    if late is :withdrawn | :replaced { ann.send(Server.books.withdraw(id, Seen.of(kim))) }
    if late is :nominated | :replaced { ann.send(nomination(id, "Emma", author: "Austen")) }
    if late is :edited {
      change = Edit.of(kim.about, About { ..kim.about, author: "Another" })
      _ = ann.send(Server.books.update(id, kim.id, change))
    }

    wait(2s)
    tab.click("Open it")
    expect seen_now(host, id).value.stage is :nominating
    expect tab.has_text(css("body"), "The books have changed, so voting wasn't opened.")

    wait(1s)
    tab.click("Open voting")
    tab.click("Open it")
    expect seen_now(host, id).value.stage is :voting
  })
}

test "a nomination that the host watched come in doesn't hold them up" with scenarios, test_tabs {
  play(() => {
    (host, ann) = (signed_in("host"), reader("ann"))
    id = new_season(host, 1)
    tab = host.open_tab("/seasons/{id}")
    for title in ["Emma", "Dune"] { ann.send(nomination(id, title)) }
    wait(2s)
    tab.click("Open voting")
    tab.click("Open it")
    expect seen_now(host, id).value.stage is :voting
  })
}

test "the books can't change once voting has opened" with scenarios {
  play(() => {
    host = signed_in("host")
    id = voting_season(host, 1, ["Emma", "Dune"])
    (emma, why) = (book_called(host, id, "Emma"), "Nominations have ended")
    change = Edit.of(emma.about, About { ..emma.about, author: "Another" })
    expect host.post_call(nomination(id, "Kim")).contains(why)
    expect host.post_call(Server.books.update(id, emma.id, change)).contains(why)
    expect host.post_call(Server.books.withdraw(id, Seen.of(emma))).contains(why)
  })
}

fn set_meetings(host: TestClient, id: Str, meetings: MeetingCount) {
  shown = seen_now(host, id).value.details
  _ = host.send(Server.hosting.update(id, Edit.of(shown, Details { ..shown, meetings })))
}

test "voting closes once, for a host who has seen the season's length, which is then fixed"
    with scenarios {
  play(() => {
    (host, ann) = (signed_in("host"), reader("ann"))
    id = voting_season(host, 1, ["Emma", "Dune"])
    closing = Server.hosting.close_voting(seen_now(host, id))
    expect host.send(closing) fails e and e.message.contains("Nobody has voted yet")
    vote(ann, id, ["Emma"])
    expect ann.send(closing) fails e and e.kind is :forbidden
    expect set_meetings(host, id, 3) fails e and e.message.contains("need 3 books")
    set_meetings(host, id, 2)
    expect host.send(closing) fails e and e.code == "changed_elsewhere"

    close(host, id)
    closed = seen_now(host, id)
    expect host.send(closing) fails e and e.message == "Voting has already closed."
    expect host.send(opening(host, id)) fails e and e.message == "Voting has already closed."
    expect host.send(Server.hosting.delete(closed)) fails e
      and e.message.contains("stays on the club's record")
    expect set_meetings(host, id, 1) fails e and e.message.contains("number of meetings is fixed")
  })
}

test "a season's name that can't be seen is refused as a blank one is" with scenarios, test_tabs {
  unseen = each(" ", "\u{2800}", "\u{3164}", "\u{fffc}")
  play(() => {
    host = signed_in("host")
    (home, tab) = (host.open_tab("/"), host.open_tab("/seasons/{new_season(host, 2)}"))
    home.click("New season")
    home.type("Name", unseen)
    home.click("Open nominations")

    tab.click("More for the host")
    tab.click("Edit the season…")
    tab.type("Name", unseen)
    tab.click("Save")
    for form in [home, tab] {
      expect form.texts(css(".field-error")) == ["Enter a name of up to 60 characters."]
    }

    expect host.send(Server.seasons.list()).map(it => Text(it.season.details.name)) == ["Spring"]
  })
}
