// Scenes on data that an earlier version saved. testing/old_clubs.tests says what's in each club.
import calls { Seen }
import test_tabs { css }
import server/scenarios { wait }
import ./mending
import ./people
import ./testing/accounts { everyone, id_of, name_is_taken, renaming, signed_in }
import ./testing/club { close, counts, lineup, new_season, nomination, opening, publish, vote }
import ./testing/old_clubs { play_on, volume_id }
import ./testing/screens { downloaded, lines_on, row_marks }

// ## From before programs could be mended

test "names that were already saved stay, and their readers carry on" with scenarios, test_tabs {
  play_on(:with_namesakes, () => {
    (host, ann, twin, ghost) =
      (signed_in("host"), signed_in("ann"), signed_in("twin"), signed_in("ghost"))
    (id, readers) = (new_season(host, 1), [ann, twin, ghost])
    for number, reader in readers { reader.send(nomination(id, "Volume {number}")) }
    host.send(opening(host, id))
    for reader in readers { vote(reader, id, ["Volume 1"]) }
    host.send(Server.people.set_role(id_of(host, "Ann"), :host))
    expect everyone(host) == ["Ann, host", "Ann, reader", "\u{2800}, reader", "Host, host"]

    // Saving a name as it is changes nothing, but a respelling is a change.
    expect twin.send(renaming(twin, "Ann")) == "Ann"
    expect twin.send(renaming(twin, "ANN")) fails e and e.message == name_is_taken
    expect twin.send(renaming(twin, "Ann K")) == "Ann K"
    expect twin.send(renaming(twin, "Ann")) fails e and e.message == name_is_taken

    tab = ghost.open_tab("/account")
    tab.type("What the club calls you", "Gus")
    tab.click("Save name")
    expect everyone(host) == ["Ann, host", "Ann K, reader", "Gus, reader", "Host, host"]
  })
}

test "a saved name that clashes has to change if its reader is let in again" with scenarios {
  play_on(:with_namesakes, () => {
    (host, ann) = (signed_in("host"), signed_in("ann"))
    ann.send(nomination(new_season(host, 1), "Emma"))
    ann_id = id_of(host, "Ann")
    host.send(Server.people.set_role(ann_id, :newcomer))
    expect host.send(Server.people.let_in(ann_id)) fails e and e.message == name_is_taken
    host.send(Server.people.let_in(ann_id, name: "Ann K"))
    expect everyone(host)[..2] == ["Ann K, reader", "Ann, reader"]
  })
}

test "the largest season that was already saved reads the same, and can be mended to its last book"
    with scenarios, test_tabs {
  set_time_limit(5m)
  play_on(:with_largest_season, () => {
    (host, ann) = (signed_in("host"), signed_in("ann"))
    winners = List.filled_by(24, i => if i == 0 { 200 } else { i })
    identities = winners.map(number => volume_id(number))
    expect lineup(ann, "long") == winners.map(number => "Volume {number}").join(", ")
    expect counts(ann, "long") == [1]
    before = ann.open_tab("/seasons/long")
    expect downloaded(before).map(it => it.identity) == identities
    before.close()

    for number in 1..=176 {
      offer = host.send(Server.mending.offer("long", volume_id(number)))
      host.send(Server.mending.replace(Seen.of(offer), "Out of print"))
    }

    expect host.send(Server.mending.offer("long", volume_id(177))) fails e
      and e.message == "No other book is left to take its place."
    tab = ann.open_tab("/seasons/long")
    expect downloaded(tab).map(it => it.identity) == identities
    tab.resize(390, 800)
    tab.visit("/seasons/long?round=200")
    expect row_marks(tab, "Extra round 176") and tab.texts(css("#winner")) == ["Volume 199 wins"]
  })
}

test "seasons that were already saved are in a book's history, once each"
    with scenarios, test_tabs {
  set_time_limit(2m)
  play_on(:with_largest_season, () => {
    (host, ann) = (signed_in("host"), signed_in("ann"))
    picked = "Picked for The long one, meeting 1. Ticked by 1 of 1 reader."
    tab = ann.open_tab("/seasons/short")
    expect lines_on(tab, 1) == [picked] and lines_on(tab, 2) == [picked]
    expect lines_on(tab, 3) == ["Not picked for The long one. Ticked by 0 of 1 reader."]
    expect lines_on(tab, 4).is_empty()

    // The later copy wins.
    vote(ann, "short", ["VOLUME-200"])
    id = new_season(host, 1)
    ann.send(nomination(id, "Volume 200"))
    tab.visit("/seasons/{id}")
    close(host, "short")
    wait(2s)
    expect lines_on(tab, 1) == ["Picked for The short one. Ticked by 1 of 1 reader.", picked]
  })
}

// ## From before plans had revisions

test "an earlier version's entries get higher numbers, and a move doesn't stop a replacement"
    with scenarios, test_tabs {
  set_time_limit(2m)
  play_on(:with_mended_season, () => {
    (host, flo) = (signed_in("host"), signed_in("flo"))
    (office, tab) = (host.open_tab("/seasons/mended"), flo.open_tab("/seasons/mended"))

    // That version may have moved a meeting since a reader's download, and left its number at 3.
    expect downloaded(tab).map(it => "{it.identity}: {it.sequence}") == ["book-0: 4", "book-1: 4"]

    office.click("Replace Dune")
    tab.click("Arrange meeting 1")
    tab.type("Date", "2027-04-13")
    tab.click("Save")
    expect downloaded(tab).map(it => "{it.identity}: {it.sequence}") == ["book-0: 5", "book-1: 4"]

    office.type("Why is Dune being dropped?", "Out of print")
    office.click("Replace it")
    expect lineup(flo, "mended") == "Kim, Emma"
  })
}

test "two copies of a title that's only punctuation keep the meetings that they won"
    with scenarios {
  play_on(:with_mended_season, () => {
    flo = signed_in("flo")
    expect lineup(flo, "asked-twice") == "?, ?\u{200b}" and counts(flo, "asked-twice") == [2]
  })
}

test "a saved season and book that can't be seen can be edited, voted on and published"
    with scenarios, test_tabs {
  set_time_limit(2m)
  play_on(:with_mended_season, () => {
    (host, flo) = (signed_in("host"), signed_in("flo"))
    tab = flo.open_tab("/seasons/unseen")
    for number in 1..=2 {
      tab.click(css("li:nth-child({number}) .buttons > :first-child"))
      tab.type(css("dialog textarea"), "It's quiet.")
      tab.click("Save")
    }

    expect tab.texts(css(".pitch")) == ["It's quiet.", "It's quiet."]

    for (field, typed) in [("Meetings", "1"), ("Name", "\u{3164}")] {
      tab.click("More for the host")
      tab.click("Edit the season…")
      tab.type(field, typed)
      tab.click("Save")
    }

    expect tab.is_visible("1 meeting · 2 nominations")
      and tab.is_visible("Enter a name of up to 60 characters.")
    tab.type("Name", "Spring")
    tab.click("Save")
    expect tab.texts(css("h1")) == ["Spring"]
    tab.close()

    host.send(opening(host, "unseen"))
    vote(flo, "unseen", ["\u{2800}"])
    close(host, "unseen")
    publish(host, "unseen")
    expect lineup(flo, "unseen") == "\u{2800}"
  })
}
