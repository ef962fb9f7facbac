// Follows the example in README.md, step by step, in one browser.
import test_tabs { css, open_tab }
import server/scenarios { checkpoint }
import ./main { play }
import ./testing/accounts { mailed_code, sign_in_by_form }

const austens: List<Text> = ["Emma by Jane Austen", "Persuasion by Jane Austen"]
const dune: List<Text> = ["Dune by Frank Herbert"]

test "README.md's season goes as it says" with scenarios, test_tabs {
  set_time_limit(5m)
  play(() => {
    tab = open_tab("/")
    sign_in_by_form(tab, "host", "a-password")
    tab.click("New season")
    tab.type("Name", "Spring")
    tab.type("Meetings", "2")
    tab.click("Open nominations")
    for book in austens + dune {
      (title, some(author)) = book.cut_text(" by ") else never
      tab.type("Title", title)
      tab.type("Author", author)
      tab.click("Nominate it")
    }

    for button in ["Open voting", "Open it"] { tab.click(button) }
    for book in austens { tab.click(book) }

    ballots = [("Ann", austens), ("Bo", austens), ("Cy", dune), ("Di", dune)]
    since = checkpoint()
    tab.click("People")
    for (name, _) in ballots {
      tab.type("Their name", name)
      tab.type("Their email", "{name.lower_ascii()}@example.com")
      tab.click("Invite")
    }

    for (name, ticks) in ballots {
      tab.visit("/reset#{mailed_code(name, since)}")
      tab.type("Password", "a-password")
      for button in ["Set password", "Sign in with it"] { tab.click(button) }
      sign_in_by_form(tab, name.lower_ascii(), "a-password")
      tab.click("Open your ballot")
      for book in ticks { tab.click(book) }
    }

    tab.click("Sign out")
    sign_in_by_form(tab, "host", "a-password")
    for button in ["Open your ballot", "Close voting", "Close and count"] { tab.click(button) }
    expect tab.texts(css("#winner, .book, .votes")).join(" ")
      == "Emma wins Emma 3 Persuasion 3 Dune 2"
    tab.click("Next round")
    expect tab.texts(css("#winner, .book, .votes")).join(" ")
      == "Dune wins Dune 2 Persuasion 1 and 1/2"

    for button in ["The program", "Publish the season", "Publish"] { tab.click(button) }
    expect tab.texts(css(".meetings h3")) == ["Emma", "Dune"] and tab.count(css(".alert")) == 0
    expect tab.texts(css(".pleased")) == List.filled(5, "1 of 2")
  })
}
