// The row of covers above a round, which slides to keep that round in sight.
import test_tabs { BrowserTab, css }
import server/scenarios { TestClient }
import ./main { play }
import ./testing/accounts { signed_in }
import ./testing/club { close, vote, voting_season }
import ./testing/screens { row_marks }

with scenarios

// Returns the id of a closed season that has as many meetings as one can.
fn longest_season(host: TestClient) -> Text {
  id = voting_season(host, 24, List.filled_by(24, i => "Volume {i + 1}").map(it => it[..]))
  vote(host, id, ["Volume 24"])
  close(host, id)
  id
}

fn row_shows(tab: BrowserTab, round: Int) -> Bool { row_marks(tab, "Round {round}") }

test "on a phone, the row of rounds follows Next round and Back, and opens at a link's round"
    with test_tabs {
  set_time_limit(2m)
  play(() => {
    host = signed_in("host")
    id = longest_season(host)
    tab = host.open_tab("/")
    tab.resize(390, 800)
    tab.visit("/seasons/{id}")
    for round in 2..=24 {
      tab.click("Next round")
      expect row_shows(tab, round)
    }

    for round in reverse 1..24 {
      tab.click("Back")
      expect row_shows(tab, round)
    }

    tab.visit("/seasons/{id}?round=20")
    expect row_shows(tab, 20)
  })
}

// Presses a button while the row is off the top of the screen, where showing a round could pull
// the page back up to it.
fn press_without_moving(tab: BrowserTab, button: Str) {
  tab.focus(button)
  tab.scroll_by(button, 0.0, tab.bounding_box(css(".verdict")).y)
  top = tab.bounding_box(css(".row-of-rounds")).y
  tab.press("enter")
  expect top < 0.0 and tab.bounding_box(css(".row-of-rounds")).y == top
}

// Each of these starts with the row swiped as far from the round as it goes. The window is low
// enough that the page isn't at its foot, where it would move as the chart lost a row.
test "however a reader gets to a round, on any screen, the row of rounds shows it" with test_tabs {
  set_time_limit(3m)
  (width, round) = (each(320, 390, 1280), each(2, 23))
  play(() => {
    host = signed_in("host")
    id = longest_season(host)
    tab = host.open_tab("/")
    tab.resize(width, 300)
    for way in Way.all {
      tab.visit("/seasons/{id}?round={round}")
      tab.scroll_by(
        css(".row-of-rounds [role=tablist]"),
        if round > 12 { -5000.0 } else { 5000.0 },
        0.0,
      )
      expect not row_shows(tab, round)
      expect row_shows(tab, go_by(way, tab, id, round))
    }
  })
}

type Way = next | back | arrow | home | end | link | history | other_part | narrower_screen

// Returns the round that this leads to.
fn go_by(way: Way, tab: BrowserTab, id: Str, round: Int) -> Int {
  match way {
    :next => press_without_moving(tab, "Next round")
    :back => press_without_moving(tab, "Back")
    :arrow => tab.press_in("Round {round}", "right")
    :home | :end => tab.press_in("Round {round}", way.name)
    :link => tab.visit("/seasons/{id}?round=20")
    :history => {
      tab.click("Account")
      tab.back()
    }
    :other_part => {
      tab.click("The ballots")
      tab.click("The rounds")
    }
    :narrower_screen => tab.resize(300, 300)
  }

  match way {
    :next | :arrow => round + 1
    :back => round - 1
    :home => 1
    :end => 24
    :link => 20
    :history | :other_part | :narrower_screen => round
  }
}
