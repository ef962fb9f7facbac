// Everyone's ballot, once voting has closed.
import fields
import extra/data_table
import ../../src/books { Book }
import ../../src/results { OpenBallot }
import ./wording

data Row { id: Text, reader: Text, count: Int, titles: Text }

Row is fields.Fields

fn Row.new(ballot: OpenBallot, all_titles: [Text]) -> Row {
  var titles = List<Text>()
  for place, title in all_titles {
    if ballot.ticks.has(place) { titles.push(title) }
  }

  Row {
    id: ballot.reader_id,
    reader: wording.voter(ballot),
    count: titles.size,
    titles: if titles.is_empty() { "A blank ballot" } else { titles.join(" · ") },
  }
}

pub view BallotTable(books: List<Book>, ballots: List<OpenBallot>) {
  live titles = wording.titles(books)
  live rows = ballots.map(ballot => Row(ballot, @titles))
  live columns = [
    data_table.column("reader", "Reader"),
    data_table.column("titles", "Would be glad to read", sortable: false, cell_class: "wrap"),
    data_table.column("count", "Ticks", cell_class: "wide-only"),
  ]
  live table = data_table.table(@rows, row => row.id, @columns, default_sort: "reader")

  <div class="stack">
    <div class="row">
      <data_table.Search table={@table}/>
      <p class="muted">"Search for a title to see who ticked it."</p>
    </div>
    <data_table.Table table={@table} label="Everyone's ballot"/>
    if @table.page_count > 1 { <data_table.Footer table={@table}/> }
  </div>
}
