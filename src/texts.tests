import test_tabs { BrowserTab, css }
import server/scenarios
import ./books
import ./main { play }
import ./testing/accounts { everyone, signed_in }
import ./testing/club { new_season, nomination, published_season }

with scenarios, test_tabs

// Types one character too many and presses the button, and then does the same with just enough.
fn expect_limit(tab: BrowserTab, field: Str, button: Str, limit: Int, refusal: Str) {
  tab.type(field, "é".repeat(limit + 1))
  tab.click(button)
  expect tab.texts(css(".field-error, .form-error")) == [refusal]
  tab.type(field, "é".repeat(limit))
  tab.click(button)
  expect tab.count(css(".field-error, .form-error")) == 0
}

test "a title, an author and a pitch may be just as long as their refusals say" {
  play(() => {
    host = signed_in("host")
    id = new_season(host, 2)
    tab = host.open_tab("/seasons/{id}")
    for (field, limit, refusal) in [
      ("Title", 150, "Enter a title of up to 150 characters."),
      ("Author", 100, "Enter an author of up to 100 characters."),
      ("Why this one? (optional)", 500, "Keep it to 500 characters."),
    ] {
      tab.type("Title", "Emma")
      tab.type("Author", "Anon")
      expect_limit(tab, field, "Nominate it", limit, refusal)
    }

    [first, second, third] = host.send(Server.books.list(id)).map(it => it.book) else never
    expect first.title == "é".repeat(150) and second.about.author == "é".repeat(100)
    expect third.about.pitch == "é".repeat(500)
  })
}

test "a season's name, a person's name and a place may be just as long as their refusals say" {
  play(() => {
    host = signed_in("host")
    tab = host.open_tab("/")
    tab.click("New season")
    expect_limit(tab, "Name", "Open nominations", 60, "Enter a name of up to 60 characters.")
    expect tab.texts(css("h1")) == ["é".repeat(60)]

    tab.click("Account")
    expect_limit(
      tab,
      "What the club calls you",
      "Save name",
      100,
      "Enter a name of up to 100 characters.",
    )
    expect everyone(host) == ["{"é".repeat(100)}, host"]

    tab.visit("/seasons/{published_season(host)}")
    tab.click("Arrange meeting 1")
    expect_limit(tab, "Place", "Save", 120, "Keep it to 120 characters.")
    expect tab.texts(css(".where")) == ["é".repeat(120)]
  })
}

test "if neither a title nor an author can be seen, just the title is refused" {
  play(() => {
    host = signed_in("host")
    id = new_season(host, 2)
    refusal = "Enter a title of up to 150 characters."
    expect host.send(nomination(id, "\u{2800}", author: "\u{2800}")) fails e
      and e.message == refusal
      and e.field == "title"

    tab = host.open_tab("/seasons/{id}")
    for field in ["Title", "Author"] { tab.type(field, "\u{2800}") }
    tab.click("Nominate it")
    expect tab.texts(css(".field-error, .form-error")) == [refusal]
  })
}
