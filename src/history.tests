import calls { Edit }
import server/private_rows { Private }
import server/scenarios { TestClient, anonymous }
import ../share/extra_rounds
import ../share/season { MeetingCount }
import ./account { joined, signed_in }
import ./club { book_called, close, dropping, nomination, opening, seen_now, swapping, tick, vote }
import ./hosting
import ./main { play }
import ./people { reader }
import ./seasons { Details }
import ./state { SeasonName }

with scenarios

// Returns the id of a season that's taking nominations, and has these.
fn season_with(host: TestClient, name: SeasonName, meetings: MeetingCount, titles: [Str]) -> Text {
  id = host.send(Server.hosting.start(Details { name, meetings }))
  for title in titles {
    host.send(nomination(id, title, author: if title == "Emma" { "Jane Austen" } else { "Anon" }))
  }

  id
}

fn publish(host: TestClient, id: Str) { host.send(Server.hosting.publish(seen_now(host, id))) }

data Club { host: TestClient, ann: TestClient, bo: TestClient, spring: Text }

// Spring is published, and its program is Emma, Dune. Flo's ballot is blank.
fn Club.new() -> Club {
  (host, ann, bo, flo) = (signed_in("host"), reader("Ann"), reader("Bo"), reader("Flo"))
  spring = season_with(host, "Spring", 2, ["Emma", "Dune", "Kim", "Beloved", "Ulysses"])
  host.send(opening(host, spring))
  vote(ann, spring, ["Emma", "Dune"])
  vote(bo, spring, ["Emma", "Dune"])
  vote(reader("Cy"), spring, ["Emma", "Dune", "Beloved"])
  vote(reader("Di"), spring, ["Emma", "Kim"])
  vote(reader("Ed"), spring, ["Kim"])
  vote(flo, spring, ["Kim"])
  flo.send(tick(flo, spring, "Kim", is_ticked: false))
  close(host, spring)
  publish(host, spring)
  Club { host, ann, bo, spring }
}

fn Club.start_autumn(self) -> Text {
  season_with(@host, "Autumn", 1, ["Dune", "Kim", "Ulysses", "Ivanhoe"])
}

// Each season that has had this book of season `id`, by name.
pub fn fates_for(client: TestClient, id: Str, title: Str) -> List<(Text, Fate)> {
  book_id = book_called(client, id, title).id
  client.send(Server.history.list(id))
    .filter_map(other => other.fates.get(book_id).map(fate => (copy other.name, copy fate)))
}

pub fn counted(verdict: Verdict, fans: Int, voters: Int) -> Fate {
  :counted(Showing { verdict, fans, voters })
}

// ## What the server sends

test "a book's history has its fate in each other season, and only readers get it" {
  play(() => {
    club = Club()
    (ann, autumn) = (club.ann, club.start_autumn())
    expect fates_for(ann, autumn, "Dune") == [("Spring", counted(:picked(2), 3, 6))]
    expect fates_for(ann, autumn, "Kim") == [("Spring", counted(:passed_over, 2, 6))]
    expect fates_for(ann, autumn, "Ivanhoe").is_empty()
    club.host.send(dropping(club.host, club.spring, "Dune"))
    expect fates_for(ann, autumn, "Dune") == [("Spring", counted(:dropped("Out of print"), 3, 6))]

    expect joined("mal").send(Server.history.list(autumn)) fails e and e.code == "waiting"
    expect anonymous().send(Server.history.list(autumn)) fails e and e.kind is :signed_out
  })
}

test "a history has no count from an open vote, and no meeting for a reader until publishing" {
  play(() => {
    (host, ann) = (signed_in("host"), reader("Ann"))
    autumn = season_with(host, "Autumn", 1, ["Dune"])
    winter = season_with(host, "Winter", 2, ["Dune", "Kim"])
    host.send(opening(host, winter))
    vote(ann, winter, ["Dune"])
    for client in [host, ann] {
      expect fates_for(client, autumn, "Dune") == [("Winter", :being_voted_on)]
    }

    close(host, winter)
    before = ann.send(Server.history.list(autumn))
    host.send(swapping(host, winter, 1, 2))
    expect ann.send(Server.history.list(autumn)) == before
    expect fates_for(ann, autumn, "Dune") == [("Winter", counted(:picked(none), 1, 1))]
    expect fates_for(host, autumn, "Dune") == [("Winter", counted(:picked(2), 1, 1))]

    publish(host, winter)
    expect fates_for(ann, autumn, "Dune") == [("Winter", counted(:picked(2), 1, 1))]
  })
}

// Books 1 and 2 are picked, 0 was dropped, and 3 and 4 were passed over.
test "of a book that a saved season has twice, the copy that did best is the one reported" {
  ballots: List<List<Int>> = [[0, 1, 2, 3, 4], [0, 4], [0, 4]]
  outcome = Outcome {
    winners: [0, 1],
    ballots: ballots.map(ticks => {
      results.OpenBallot { reader_id: "", name: "", is_mine: false, ticks: Set.of(ticks) }
    }),
    extras: [extra_rounds.ExtraRound { seat: 0, dropped: 0, winner: 2, picks: [2, 1] }],
    reasons: ["Lost"],
  }

  cases: List<(Int, Int, Fate)> = [
    (0, 2, counted(:picked(1), 1, 3)),
    (1, 4, counted(:picked(2), 1, 3)),
    (0, 4, counted(:dropped("Lost"), 3, 3)),
    (3, 4, counted(:passed_over, 3, 3)),
    (1, 2, counted(:picked(2), 1, 3)),
  ]

  for (first, second, fate) in cases {
    theirs: List<Identity> =
      List.filled_by(5, i => (if i == first or i == second { "dune" } else { "{i}" }, ""))
    expect fate_of(("dune", ""), theirs, outcome, [0, 1]) == fate
  }
}
