// The figures come from the count that's worked by hand beside `counted_season`.
import test_tabs { css }
import time
import server/scenarios { kill, start_build, wait }
import ./main { play }
import ./testing/accounts { reader, signed_in }
import ./testing/club {
  arrange, close, counted_season, on_day, publish, published_season, publishing, tick, vote,
  voting_season,
}

with scenarios

test "the host previews the program and publishes it, with each reader's count" with test_tabs {
  play(() => {
    host = signed_in("host")
    (id, ann) = counted_season(host)
    (office, tab) = (host.open_tab("/seasons/{id}"), ann.open_tab("/seasons/{id}"))
    expect not tab.is_visible("The program") and not tab.is_visible("Publish the season")
    office.click("The program")
    expect office.has_text(css(".alert"), "This is a preview.")
    office.click("Publish the season")
    office.click("Publish")
    wait(2s)

    expect tab.texts(css(".meetings h3")) == ["Emma", "Beloved", "Dune", "Ulysses"]
    expect tab.texts(css(".fans")) == [3, 2, 3, 2].map(fans => "Ticked by {fans} of 6 readers")
    expect tab.texts(css(".reader")) == ["ann (you)", "bo", "cy", "di", "ed", "Host"]
    expect tab.texts(css(".pleased")) == [3, 2, 2, 2, 1, 0].map(count => "{count} of 4")
    expect tab.texts(css(".ticked")) == ["3", "2", "2", "2", "2", "0"]
    expect tab.texts(css(".got")).join("") == "134" + "13" + "13" + "24" + "2"
    expect tab.is_visible("5 of the 6 readers who voted got at least one book that they ticked.")
    expect tab.count(css(".alert")) == 0
    tab.click("The rounds")
    expect tab.is_visible("Round 1 of 4")
  })
}

test "a reader who is stepping through the rounds stays there when it's published" with test_tabs {
  play(() => {
    host = signed_in("host")
    (id, ann) = counted_season(host)
    tab = ann.open_tab("/seasons/{id}")
    tab.click("Next round")
    publish(host, id)
    wait(2s)
    expect tab.is_visible("Round 2 of 4") and tab.is_visible("The program")
  })
}

test "only a host publishes a season, after its vote, and readers get no program before that" {
  play(() => {
    (host, ann) = (signed_in("host"), reader("ann"))
    id = voting_season(host, 1, ["Emma", "Dune"])
    vote(ann, id, ["Dune"])
    expect host.send(Server.program.one(id)) is none
    expect publish(host, id) fails e and e.message == "Voting is open now."

    close(host, id)
    call = publishing(host, id)
    expect ann.send(call) fails e and e.kind is :forbidden
    expect ann.send(Server.program.one(id)) is none
    host.send(call)
    expect ann.send(Server.program.one(id)) is not none
    expect host.send(call) fails e and e.message == "This season has already been published."
  })
}

test "the first screen shows a season's books once it's published" with test_tabs {
  play(() => {
    host = signed_in("host")
    (id, ann) = counted_season(host)
    tab = ann.open_tab("/")
    expect tab.is_visible("4 meetings · 6 nominations · 6 ballots")
      and tab.is_visible("See the rounds")
    expect tab.count(css(".cover")) == 0
    publish(host, id)
    wait(2s)
    expect tab.texts(css(".cover-title")) == ["Emma", "Beloved", "Dune", "Ulysses"]
    expect tab.is_visible("You ticked 3 of its 4 books.")
    expect host.open_tab("/").is_visible("You ticked 0 of its 4 books.")
  })
}

test "the first screen shows the soonest meeting that hasn't passed" with test_tabs {
  set_time_limit(120s)
  play(() => {
    host = signed_in("host")
    id = published_season(host)
    arrange(host, id, 1, on_day("2027-03-05"))
    arrange(host, id, 2, on_day("2027-03-01"))
    tab = host.open_tab("/")
    expect tab.is_visible("We meet today") and tab.texts(css(".next h2")) == ["Emma"]
    tab.hide()
    wait(24h)
    tab.show()
    expect tab.is_visible("We meet in 3 days") and tab.texts(css(".next h2")) == ["Dune"]
  })
}

test "of two seasons' meetings on one day, the first screen shows the earlier" with test_tabs {
  set_time_limit(120s)
  play(() => {
    host = signed_in("host")
    (older, newer) = (published_season(host), published_season(host))
    tomorrow = on_day("2027-03-02")
    arrange(host, newer, 1, Plan { ..tomorrow, starts: time.TimeOfDay.of(19, 0, 0) })
    arrange(host, older, 2, Plan { ..tomorrow, starts: time.TimeOfDay.of(18, 0, 0) })
    tab = reader("Ann").open_tab("/")
    expect tab.is_visible("We meet tomorrow") and tab.texts(css(".next h2")) == ["Emma"]
    expect tab.texts(css("article hgroup p"))
      == List.filled(2, "2 meetings · 3 nominations · 1 ballot")
  })
}

// ## Against a plain model

type Voter = ann | bo | host
type Work = emma | dune | kim | walden
type Term = spring | fall
data Tick { term: Term, voter: Voter, work: Work }
type Step = tick(Tick) | untick(Tick) | undo_oldest | deploy
type Steps = List<Step> where 10 <= it.size <= 30

// Fills three meetings, counting votes in sixths.
fn plain_count(ticks: [Tick], nominated: [Work]) -> List<Work> {
  var chosen = List<Work>()
  for _ in 0..3 {
    left = nominated.filter(work => not chosen.has(work))
    sixths = left.map(work => ticks.filter(it => it.work == work).sum(backing => {
      6 / (1 + ticks.count(it => it.voter == backing.voter and chosen.has(it.work)))
    }))

    chosen.push(left[sixths.find_where(votes => votes == sixths.max()) else never])
  }

  chosen
}

// Two seasons vote at once, on the same titles in opposite orders.
test "whatever is ticked and unticked, each program agrees with a plain list" (steps: Steps) {
  set_time_limit(2m)
  play(() => {
    host = signed_in("host")
    clients = [reader("ann"), reader("bo"), copy host]
    lines: List<List<Work>> = [Work.all, Work.all.reversed()]
    ids = lines.map(line => voting_season(host, 3, line.map(work => work.name)))

    // Voting can't close with no ballot.
    openers = Term.all.map(term => Step.untick(Tick { term, voter: :bo, work: :kim }))
    var model = List<Tick>(), touched = List<Tick>()
    for number, step in openers + steps {
      (change, is_ticked) = match step {
        :tick(it) => (it, true)
        :untick(it) => (it, false)
        :undo_oldest => (copy (model.first() else continue), false)
        :deploy => {
          kill()
          start_build(number, [])
          continue
        }
      }

      client = clients[Int(change.voter)]
      client.send(tick(client, ids[Int(change.term)], change.work.name, is_ticked: is_ticked))
      touched.push(change)
      model.retain(it => it != change)
      if is_ticked { model.push(change) }
    }

    for term in Term.all {
      (id, ticks) = (ids[Int(term)], model.filter(it => it.term == term))
      voters = Voter.all.filter(voter => touched.any(it => it.term == term and it.voter == voter))
      chosen = plain_count(ticks, lines[Int(term)])
      got = voters.map(voter => chosen.map(work => ticks.has(Tick { term, voter, work })))

      close(host, id)
      Program { meetings, shares, .. } = host.send(Server.program.one(id)) else never
      expect meetings.map(it => Work.from_name(it.book.title)) == chosen.map(work => some(work))
      expect meetings.map(it => it.fans)
        == chosen.map(work => Int(ticks.count(it => it.work == work)))
      expect shares.map(it => it.ballot.name.lower_ascii()) == voters.map(it => Text(it.name))
      expect shares.map(it => it.got) == got
      expect shares.map(it => it.pleased) == got.map(marks => Int(marks.count(it => it)))
    }
  })
}
