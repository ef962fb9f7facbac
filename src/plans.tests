import test_tabs { css }
import server/scenarios { TestClient, kill, start, wait }
import ./main { play }
import ./program
import ./testing/accounts { reader, signed_in }
import ./testing/club {
  arrange, close, dropping, on_day, published_season, season_to_mend, swapping, taking_back, vote,
  voting_season,
}
import ./testing/screens { Entry, downloaded, downloaded_file }

with scenarios

test "a host arranges a meeting, though not in the past, and readers see it" with test_tabs {
  play(() => {
    host = signed_in("host")
    address = "/seasons/{published_season(host)}"
    (office, tab) = (host.open_tab(address), reader("ann").open_tab(address))
    office.click("Arrange meeting 2")
    office.type("Date", "2026-04-06")
    office.type("Time", "19:30")
    office.type("Place", "The library")
    office.click("Save")
    expect office.is_visible("That day has already passed.")
    office.type("Date", "2027-04-06")
    office.click("Save")
    wait(2s)
    [first, second] = tab.texts(css(".when")) else never
    expect first == "No date yet" and second.starts_with("Tue, Apr 6, 2027 · 7:30")
    expect tab.texts(css(".where")) == ["The library"] and not tab.is_visible("Arrange meeting 2")
  })
}

// A scene starts at 09:00 UTC on March 1, when it's still February 28 in Hawaii.
test "a day that isn't over everywhere can be chosen, and can stay once it has passed" {
  play(() => {
    host = signed_in("host")
    (id, plan) = (published_season(host), on_day("2027-02-28"))
    expect arrange(host, id, 1, on_day("2027-02-27")) fails e and e.field == "date"
    arrange(host, id, 1, plan)
    wait(4h)
    expect arrange(host, id, 2, plan) fails e and e.field == "date"
    arrange(host, id, 1, Plan { ..plan, place: "Bo's kitchen" })
  })
}

test "only a host arranges a meeting, and only one that has its book" {
  play(() => {
    host = signed_in("host")
    (id, plan) = (voting_season(host, 1, ["Emma", "Dune"]), on_day("2027-04-06"))
    expect arrange(host, id, 1, plan) fails e and e.message.contains("once voting has closed")
    vote(host, id, ["Emma"])
    close(host, id)
    expect arrange(reader("ann"), id, 1, plan) fails e and e.kind is :forbidden
    for number in [0, 2] {
      expect arrange(host, id, number, plan) fails e and e.kind is :not_found
    }
  })
}

test "a reader downloads the meetings that have dates, for their calendar" with test_tabs {
  play(() => {
    host = signed_in("host")
    id = published_season(host)
    tab = reader("ann").open_tab("/seasons/{id}")
    expect not tab.is_visible("Add to my calendar")
    evening = Plan { ..on_day("2027-04-06"), starts: time.TimeOfDay.of(19, 30, 0), place: "Bo's" }
    arrange(host, id, 1, evening)
    arrange(host, id, 2, on_day("2027-05-04"))
    file = downloaded_file(tab)
    expect file.contains(
      "DTSTART:20270406T193000\r\nSUMMARY:Book club: Dune by Anon\r\nLOCATION:Bo's\r\n"
    )
    expect file.contains("DTSTART;VALUE=DATE:20270504\r\nSUMMARY:Book club: Emma by Anon\r\n")
  })
}

// ## Sequence numbers

test "a meeting's entry gets a higher number each time that it's changed" with test_tabs {
  set_time_limit(2m)
  play(() => {
    host = signed_in("host")
    (id, first, moved) = (published_season(host), on_day("2027-04-06"), on_day("2027-04-13"))
    timed = Plan { ..moved, starts: time.TimeOfDay.of(19, 30, 0) }
    placed = Plan { ..timed, place: "Bo's" }
    back = Plan { ..placed, date: first.date }
    tab = reader("ann").open_tab("/seasons/{id}")
    var entries = List<Entry>()
    for plan in [first, moved, timed, placed, back] {
      arrange(host, id, 1, plan)
      entries += downloaded(tab)
    }

    host.send(swapping(host, id, 1, 2))
    entries += downloaded(tab)
    arrange(host, id, 1, Plan {})
    arrange(host, id, 1, back)
    entries += downloaded(tab)
    expect entries.size == 7 and entries.all(entry => entry.identity == entries[0].identity)
    for i in 1..7 { expect entries[i].sequence > entries[i - 1].sequence }

    kill()
    start([])
    tab.reload()
    expect downloaded(tab) == entries[6..]
  })
}

// There are few days, times and places, so a meeting often goes back to one that it had.
type Number = Int where 1 <= it <= 2
type Choice = Int where 0 <= it <= 2

type Step =
  | day(Number, Choice)
  | time(Number, Choice)
  | place(Number, Choice)
  | swap
  | drop(Number)
  | take_back
  | restart

type Steps = List<Step> where 8 <= it.size <= 14

// Some of these are refused, as when there's nothing to take back.
fn take_step(host: TestClient, id: Str, step: Step) {
  meetings = host.send(Server.program.one(id))?.meetings else never
  match step {
    :day(number, choice) | :time(number, choice) | :place(number, choice) => {
      var plan = copy meetings[number - 1].plan
      match step {
        :day(..) => plan.date = time.Date.parse(["", "2027-04-06", "2027-04-13"][choice])
        :time(..) => plan.starts = if choice > 0 {
          time.TimeOfDay.of(18 + choice, 0, 0)
        } else {
          none
        }
        else => plan.place = if choice > 0 { "Room {choice}" } else { "" }
      }

      arrange(host, id, number, plan)
    }
    :swap => host.send(swapping(host, id, 1, 2))
    :drop(number) => host.send(dropping(host, id, meetings[number - 1].book.title)) catch e {
      expect e.message == "No other book is left to take its place."
    }
    :take_back => host.send(taking_back(host, id)) catch e {
      expect e.message == "There's no replacement to take back."
    }
    :restart => {
      kill()
      start([])
    }
  }
}

test "a calendar that only takes higher numbers is up to date, whichever download it last had" (
  steps: Steps,
) with test_tabs {
  set_time_limit(3m)
  play(() => {
    host = signed_in("host")
    (id, readers) = season_to_mend(host)
    for number in 1..=3 { arrange(host, id, number, on_day("2027-04-06")) }
    tab = readers[0].open_tab("/seasons/{id}")
    var earlier = downloaded(tab)
    identities = earlier.map(entry => entry.identity)
    for step in steps {
      take_step(host, id, step)
      if step is :restart { tab.reload() }
      latest = downloaded(tab)
      meetings = host.send(Server.program.one(id))?.meetings else never
      dated = meetings.filter(meeting => meeting.plan.date is not none)
      expect latest.map(entry => entry.identity) == dated.map(it => identities[it.number - 1])
      for entry in latest {
        for had in earlier.filter(it => it.identity == entry.identity) {
          expect entry.sequence > had.sequence or entry == had
        }
      }

      earlier += latest
    }
  })
}
