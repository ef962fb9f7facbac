// Everyone's ballot, once voting has closed.
import fields
import text_search
import extra/data_table { Query }
import ../../share/spelling
import ../../src/books { Book }
import ../../src/results { OpenBallot }
import ./wording { Titles }

// `search_echo` is never drawn. `rows_that_ticked` says what it's for.
data Row { id: Text, reader: Text, count: Int, titles: Text, search_echo: Text = "" }

Row is fields.Fields

fn Row.new(ballot: OpenBallot, all_titles: Titles) -> Row {
  places = ballot.ticks.into_list().sorted()
  titles = places.map(place => all_titles.at(place))
  Row {
    id: ballot.reader_id,
    reader: wording.voter(ballot),
    count: titles.size,
    titles: if titles.is_empty() { "A blank ballot" } else { titles.join(" · ") },
  }
}

// The rows for a search that named the books at these places.
//
// The table then searches these rows again for the words in its box, and that can't be turned off.
// It doesn't match spellings as the club does, so it would lose a row with "Catch-22" when the
// search is "catch22". Each row therefore carries a copy of the search, which is sure to match.
fn rows_that_ticked(
  wanted: [Int],
  search: Str,
  ballots: [OpenBallot],
  titles: Titles,
) -> List<Row> {
  ballots
    .filter(ballot => wanted.any(place => ballot.ticks.has(place)))
    .map(ballot => Row { ..Row(ballot, titles), search_echo: search })
}

// The places of the books that have this whole title. If there are none, it may be a title that
// books share and one of their authors, as in "Poems by Eliot".
fn books_called(search: Str, books: [Book], title_keys: [Text]) -> List<Int> {
  if not spelling.is_visible(search) { return [] }
  titled = places_of(search, title_keys)
  if not titled.is_empty() { return titled }

  // A title or an author can have "by" in it too.
  text_search.find_all(search, "by").flat_map(by => {
    (sharing, author) = (places_of(search[..by.start], title_keys), spelling.key(search[by.end..]))
    sharing.filter(place => sharing.size > 1 and spelling.key(books[place].about.author) == author)
  })
}

fn places_of(title: Str, title_keys: [Text]) -> List<Int> {
  wanted = spelling.key(title)
  List.filled_by(title_keys.size, place => place).filter(place => title_keys[place] == wanted)
}

pub view BallotTable(books: List<Book>, ballots: List<OpenBallot>) {
  var query = Query {}
  live titles = Titles(books)
  live title_keys = books.map(book => spelling.key(book.title))
  live wanted = books_called(@query.search, books, @title_keys)

  // A search that names no book is left to the table.
  live rows = if @wanted.is_empty() {
    ballots.map(ballot => Row(ballot, @titles))
  } else {
    rows_that_ticked(@wanted, @query.search, ballots, @titles)
  }

  live columns = [
    data_table.column("reader", "Reader"),
    data_table.column(
      "titles",
      "Would be glad to read",
      sortable: false,
      cell_class: "wrap",
      also_shows: ["search_echo"],  // This has the table search that field too.
    ),
    data_table.column("count", "Ticks", cell_class: "wide-only"),
  ]
  live table = data_table.table(
    @rows,
    row => row.id,
    @columns,
    @query,
    default_sort: "reader",
    on.query: @query = value,
  )

  <div class="stack">
    <div class="row">
      <data_table.Search table={@table}/>
      <p class="muted">"Search for a title to see who ticked it."</p>
    </div>
    <data_table.Table table={@table} label="Everyone's ballot"/>
    if @table.page_count > 1 { <data_table.Footer table={@table}/> }
  </div>
}
