// The page that steps through the rounds. The figures come from the count that's worked by hand
// beside `counted_season`.
import test_tabs { css }
import server/scenarios
import ./main { play }
import ./testing/accounts { reader, signed_in }
import ./testing/club { close, counted_season, vote, voting_season }

with scenarios

test "a reader steps through the rounds, and sees why each book won" with test_tabs {
  play(() => {
    (id, ann) = counted_season(signed_in("host"))
    tab = ann.open_tab("/seasons/{id}")
    expect tab.texts(css("#winner")) == ["Emma wins"] and tab.is_disabled("Back")
    expect tab.is_visible(
      "3 readers ticked it, for 3 votes. That tied with Dune, and the earlier nomination won."
    )
    expect tab.texts(css(".book")) == ["Emma", "Dune", "Beloved", "Ulysses", "Kim", "Walden"]
    expect tab.texts(css(".order")) == [4, 5, 2, 6, 3, 1].map(number => "No. {number}")
    expect tab.texts(css(".votes")) == ["3", "3", "2", "2", "1", "0"]

    tab.click("Next round")
    expect tab.texts(css("#winner")) == ["Beloved wins"]
    expect tab.has_text(css("#verdict"), "More readers ticked Dune")
    expect tab.texts(css(".votes")) == ["2", "1 and 1/2", "1 and 1/2", "1", "0"]
    expect tab.texts(css(".working"))
      == ["2 × 1", "3 × 1/2", "1 × 1 + 1 × 1/2", "1 × 1", "No ticks"]
    expect tab.texts(css(".row-of-rounds .cover-title")) == ["Emma", "Beloved"]

    tab.click("Round 4")
    tab.reload()
    expect tab.texts(css("#winner")) == ["Ulysses wins"] and tab.is_disabled("Next round")
    expect tab.is_visible("2 readers ticked it, for 5/6 of a vote. Kim came next, with 1/2.")
    tab.click("Back")
    expect tab.texts(css("#winner")) == ["Dune wins"]
    tab.visit("/seasons/{id}?round=99")
    expect tab.is_visible("Round 4 of 4")
  })
}

test "one and a half votes can't be taken for eleven halves" with test_tabs {
  play(() => {
    host = signed_in("host")
    id = voting_season(host, 2, ["Emma", "Dune", "Kim"])
    vote(reader("ann"), id, ["Emma", "Dune", "Kim"])
    for name in ["bo", "cy"] { vote(reader(name), id, ["Emma", "Dune"]) }
    close(host, id)
    tab = host.open_tab("/seasons/{id}?round=1")
    expect tab.texts(css("#winner, #verdict")) == [
      "Emma wins",
      "3 readers ticked it, for 3 votes. That tied with Dune, and the earlier nomination won.",
    ]

    tab.click("Next round")
    expect tab.texts(css("#winner, #verdict"))
      == ["Dune wins", "3 readers ticked it, for 1 and 1/2 votes. Kim came next, with 1/2."]
    expect tab.texts(css(".book, .votes")) == ["Dune", "1 and 1/2", "Kim", "1/2"]

    // Nor does the total run on from the sum, to a screen reader or on a phone.
    expect tab.texts(css(".leader > *"))[1..4] == ["3 × 1/2", ", for a total of", "1 and 1/2"]
    tab.resize(320, 800)
    (total, sum) =
      (tab.bounding_box(css(".leader .votes")), tab.bounding_box(css(".leader .working")))
    expect sum.y >= total.y + total.height and total.x + total.width <= 320.0
  })
}

test "a round draws each reader's say, and their share of each bar" with test_tabs {
  play(() => {
    (id, ann) = counted_season(signed_in("host"))
    tab = ann.open_tab("/seasons/{id}?round=4")
    expect tab.texts(css(".reader")) == ["ann (you)", "bo", "cy", "di", "ed", "Host"]
    expect tab.texts(css(".say")) == ["1/3", "1/3", "1/3", "1/2", "1/2", "1"]
    expect tab.texts(css(".so-far"))[2..]
      == ["2 books in", "1 book in", "1 book in", "No books in yet"]
    expect tab.texts(css("li:has(.badge) .reader")) == ["ann (you)", "di"]
    expect tab.attribute(css("li:nth-child(4) .slice"), "stroke-dasharray") == "0.5 1"

    // The winner has 5/6, so a half is three fifths of its bar, and a third is two fifths.
    (di_block, my_block) = (css(".leader .bar > :first-child"), css(".leader .bar > .mine"))
    expect tab.attribute(di_block, "data-tip") == "di: 1/2"
    expect tab.attribute(di_block, "style") is some(style) and style.contains("width: 60")
    expect tab.attribute(my_block, "style") is some(style) and style.contains("width: 40")
  })
}
