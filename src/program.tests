// The figures come from the count that's worked by hand beside `counted_season`.
import calls { Edit }
import test_tabs { css }
import time
import server/scenarios { wait }
import ./account { signed_in }
import ./club { close, counted_season, published_season, seen_now, vote, voting_season }
import ./hosting
import ./main { play }
import ./people { reader }

with scenarios

test "the host previews the program and publishes it, with each reader's count" with test_tabs {
  play(() => {
    host = signed_in("host")
    (id, ann) = counted_season(host)
    (office, tab) = (host.open_tab("/seasons/{id}"), ann.open_tab("/seasons/{id}"))
    expect not tab.is_visible("The program") and not tab.is_visible("Publish the season")
    office.click("The program")
    expect office.has_text(css(".alert"), "This is a preview.")
    office.click("Publish the season")
    office.click("Publish")
    wait(2s)

    expect tab.texts(css(".meetings h3")) == ["Emma", "Beloved", "Dune", "Ulysses"]
    expect tab.texts(css(".fans")) == [3, 2, 3, 2].map(fans => "Ticked by {fans} of 6 readers")
    expect tab.texts(css(".reader")) == ["ann (you)", "bo", "cy", "di", "ed", "Host"]
    expect tab.texts(css(".pleased")) == [3, 2, 2, 2, 1, 0].map(count => "{count} of 4")
    expect tab.texts(css(".ticked")) == ["3", "2", "2", "2", "2", "0"]
    expect tab.texts(css(".got")).join("") == "134" + "13" + "13" + "24" + "2"
    expect tab.is_visible("5 of the 6 readers who voted got at least one book that they ticked.")
    expect tab.count(css(".alert")) == 0
    tab.click("The rounds")
    expect tab.is_visible("Round 1 of 4")
  })
}

test "a reader who is stepping through the rounds stays there when it's published" with test_tabs {
  play(() => {
    host = signed_in("host")
    (id, ann) = counted_season(host)
    tab = ann.open_tab("/seasons/{id}")
    tab.click("Next round")
    host.send(Server.hosting.publish(seen_now(host, id)))
    wait(2s)
    expect tab.is_visible("Round 2 of 4") and tab.is_visible("The program")
  })
}

test "only a host publishes a season, after its vote, and readers get no program before that" {
  play(() => {
    (host, ann) = (signed_in("host"), reader("ann"))
    id = voting_season(host, 1, ["Emma", "Dune"])
    vote(ann, id, ["Dune"])
    expect host.send(Server.program.one(id)) is none
    expect host.send(Server.hosting.publish(seen_now(host, id))) fails e
      and e.message == "Voting is open now."

    close(host, id)
    publishing = Server.hosting.publish(seen_now(host, id))
    expect ann.send(publishing) fails e and e.kind is :forbidden
    expect ann.send(Server.program.one(id)) is none
    host.send(publishing)
    expect ann.send(Server.program.one(id)) is not none
    expect host.send(publishing) fails e and e.message == "This season has already been published."
  })
}

test "the first screen shows a season's books once it's published" with test_tabs {
  play(() => {
    host = signed_in("host")
    (id, ann) = counted_season(host)
    tab = ann.open_tab("/")
    expect tab.is_visible("4 meetings · 6 nominations · 6 ballots")
      and tab.is_visible("See the rounds")
    expect tab.count(css(".cover")) == 0
    host.send(Server.hosting.publish(seen_now(host, id)))
    wait(2s)
    expect tab.texts(css(".cover-title")) == ["Emma", "Beloved", "Dune", "Ulysses"]
    expect tab.is_visible("You ticked 3 of its 4 books.")
    expect host.open_tab("/").is_visible("You ticked 0 of its 4 books.")
  })
}

test "the first screen shows the soonest meeting that hasn't passed" with test_tabs {
  set_time_limit(120s)
  play(() => {
    host = signed_in("host")
    id = published_season(host)
    for (number, day) in [(1, "2027-03-05"), (2, "2027-03-01")] {
      change = Edit.of(Plan {}, Plan { date: time.Date.parse(day) })
      _ = host.send(Server.plans.arrange(id, number, change))
    }

    tab = host.open_tab("/")
    expect tab.is_visible("We meet today") and tab.texts(css(".next h2")) == ["Emma"]
    tab.hide()
    wait(24h)
    tab.show()
    expect tab.is_visible("We meet in 3 days") and tab.texts(css(".next h2")) == ["Dune"]
  })
}
