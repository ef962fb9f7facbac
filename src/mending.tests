// The figures come from the ballots beside `season_to_mend`.
import server/scenarios { kill, start }
import ./account { signed_in }
import ./club { book_called, counts, dropping, lineup, offer_for, season_to_mend }
import ./main { play }
import ./people { invited }

with scenarios

test "replacements are replaced until no book is left, and outlast a restart" {
  play(() => {
    host = signed_in("host")
    (id, readers) = season_to_mend(host)
    ann = readers[0]
    expect lineup(ann, id) == "Emma, Dune, Kim" and counts(ann, id) == [1, 1, 1, 1, 2]
    for (dropped, incoming) in [
      ("Emma", "Rebecca"), ("Rebecca", "Beloved"), ("Dune", "Ivanhoe"), ("Kim", "Ulysses"),
    ] {
      expect offer_for(host, id, dropped).incoming.title == incoming
      host.send(dropping(host, id, dropped))
    }

    before = ann.send(Server.results.outcome(id))
    kill()
    start([])
    expect ann.send(Server.results.outcome(id)) == before and before?.winners == [0, 1, 2]
    expect lineup(ann, id) == "Beloved, Ivanhoe, Ulysses" and counts(ann, id) == [1, 1, 0, 1, 0]
    expect offer_for(host, id, "Beloved") fails e
      and e.message == "No other book is left to take its place."
    expect offer_for(host, id, "Emma") fails e
      and e.message == "That book is no longer on the program."
  })
}

test "a host can't choose what comes in, or which meeting it takes" {
  play(() => {
    host = signed_in("host")
    (id, _) = season_to_mend(host)
    offered = offer_for(host, id, "Emma")
    for forged in [
      Offer { ..offered, incoming: book_called(host, id, "Ulysses") },
      Offer { ..offered, meeting: 2 },
    ] {
      expect host.send(Server.mending.replace(Seen.of(forged), "Dull")) fails e
        and e.message == has_changed
    }

    expect lineup(host, id) == "Emma, Dune, Kim"
  })
}

test "a drop isn't saved if another host has changed the program since it was offered" {
  play(() => {
    (host, (other, _)) = (signed_in("host"), invited("flo", :host))
    (id, _) = season_to_mend(host)
    late = dropping(host, id, each("Kim", "Dune"))
    other.send(dropping(other, id, "Dune"))
    expect host.send(late) fails e and e.message == has_changed
    expect lineup(host, id) == "Emma, Beloved, Kim"
  })
}
