import test_tabs { css }
import server/scenarios { wait }
import ./main { play }
import ./people
import ./testing/accounts { invited, joined, reader, signed_in }
import ./testing/club { book_called, close, new_season, nomination, tick, vote, voting_season }

with scenarios

test "a reader's ticks are saved as they're made, and the club sees only who has voted"
    with test_tabs {
  play(() => {
    (host, ann, _, _) = (signed_in("host"), reader("ann"), reader("bo"), joined("mal"))
    host.send(Server.people.set_disabled(invited("gone").1, true))
    id = voting_season(host, 2, ["Emma", "Dune", "Kim"])
    (tab, office) = (ann.open_tab("/seasons/{id}"), host.open_tab("/seasons/{id}"))
    for title in ["Emma", "Dune", "Kim", "Dune"] { tab.click("{title} by Anon") }
    tab.reload()
    expect tab.is_checked("Emma by Anon")
      and tab.is_checked("Kim by Anon")
      and not tab.is_checked("Dune by Anon")
    expect tab.is_visible("2 of 3 books ticked") and not tab.is_visible("Close voting")

    wait(5s)
    expect office.is_visible("0 of 3 books ticked")
    expect office.is_visible("2 meetings · 3 nominations · 1 ballot")
    expect office.is_visible("Ballots from 1 of 3 readers")
    expect office.texts(css(".voter")) == ["ann"] and office.is_visible("Still to vote: Host, bo")
  })
}

// A page follows every save, so a message for each would let a host count someone's ticks.
test "a host's open page is sent no more when a reader adds ticks than when nothing happens"
    with test_tabs {
  play(() => {
    (host, ann) = (signed_in("host"), reader("ann"))
    id = voting_season(host, 1, ["Emma", "Dune", "Kim"])
    office = host.open_tab("/seasons/{id}")
    wait(3s)
    var sent = List<Text>()
    bursts: List<List<Text>> = [["Emma"], [], ["Dune", "Kim"]]
    for titles in bursts {
      so_far = office.received_text().size
      for title in titles { vote(ann, id, [title]) }
      wait(4s)
      sent.push(office.received_text()[so_far..])
    }

    expect sent[0].contains("ballot_count")
    expect sent[2] == sent[1]
  })
}

test "a tick that can't be saved goes back, and the reader is told" with test_tabs {
  play(() => {
    host = signed_in("host")
    tab = host.open_tab("/seasons/{voting_season(host, 1, ["Emma", "Dune"])}")
    tab.set_network(:offline)
    tab.click("Emma by Anon")
    expect tab.is_checked("Emma by Anon")
    wait(1m)
    expect not tab.is_checked("Emma by Anon") and tab.has_text(css("body"), "can't be reached")
  })
}

test "a tick that arrives after voting has closed isn't counted, and the reader is told"
    with test_tabs {
  play(() => {
    (host, ann) = (signed_in("host"), reader("ann"))
    id = voting_season(host, 1, ["Emma", "Dune"])
    vote(host, id, ["Dune"])
    (tab, office) = (ann.open_tab("/seasons/{id}"), host.open_tab("/seasons/{id}"))
    tab.set_network(:late_request(2s))
    tab.click("Emma by Anon")
    office.click("Close voting")
    expect office.has_text(css("dialog"), "This fills 1 meeting from 1 ballot")
    office.click("Close and count")
    wait(5s)
    expect tab.has_text(
      css("body"),
      "Voting has closed, so that change to your ballot wasn't counted.",
    )
    expect ann.send(Server.voting.my_ticks(id)).is_empty()
  })
}

test "ticking twice is one tick, and it can't be taken off once voting has closed" {
  play(() => {
    host = signed_in("host")
    id = voting_season(host, 1, ["Emma", "Dune"])
    vote(host, id, ["Dune", "Dune"])
    close(host, id)
    expect host.send(tick(host, id, "Dune", is_ticked: false)) fails e and e.kind is :invalid
    expect host.send(Server.voting.my_ticks(id)) == [book_called(host, id, "Dune").id]
  })
}

test "a tick needs a reader, an open vote, and a book that's on its ballot" {
  play(() => {
    host = signed_in("host")
    (open, early) = (voting_season(host, 1, ["Emma", "Dune"]), new_season(host, 1))
    host.send(nomination(early, "Kim"))
    expect joined("mal").send(tick(host, open, "Emma")) fails e and e.code == "waiting"
    expect host.send(tick(host, early, "Kim")) fails e and e.message == "Voting hasn't opened yet."
    stray = Server.voting.set_tick(book_called(host, early, "Kim").id, open, true)
    expect host.send(stray) fails e and e.message == "That book isn't on this ballot."
  })
}
