// How many of a season's picks pleased each reader.
import fields
import extra/data_table
import ../../src/program { Program }
import ./layout { Initials }
import ./wording { Titles }

// `position` is the reader's in the program's `shares`.
data Row { position: Int, reader: Text, pleased: Int, ticked: Int }

Row is fields.Fields

fn rows_of(program: Program) -> List<Row> {
  List.filled_by(program.shares.size, position => {
    share = program.shares[position]
    Row {
      position,
      reader: wording.voter(share.ballot),
      pleased: share.pleased,
      ticked: share.ballot.ticks.size,
    }
  })
}

fn summary(program: Program) -> Text {
  (pleased, voters) = (program.shares.count(share => share.pleased > 0), program.shares.size)
  if pleased == voters {
    return "Everyone who voted got at least one book that they ticked."
  }

  "{pleased} of the {wording.readers(voters)} who voted got at least one book that they ticked."
}

pub view PleasedTable(program: Program) {
  // A mark can only stand for a book on the program, so it needn't be told from any other.
  live titles = Titles(program.meetings.map(meeting => meeting.book))
  live rows = rows_of(program)
  live columns = [
    data_table.column("reader", "Reader"),
    data_table.column("pleased", "Pleased by"),
    data_table.column("which", "At these meetings", cell_class: "wrap", has_data: false),
    data_table.column("ticked", "Books ticked", cell_class: "wide-only"),
  ]
  live table = data_table.table(@rows, row => "{row.position}", @columns, default_sort: "reader")

  <div class="stack">
    <hgroup>
      <h2>"How many picks pleased each reader"</h2>
      <p>{summary(program)}</p>
    </hgroup>
    <data_table.Table table={@table} label="How many picks pleased each reader">
      view cell(row, field) {
        share = program.shares[row.position]
        match field {
          "reader" => <span class="who">
            <Initials name={share.ballot.name}/><span class="reader">{row.reader}</span>
          </span>
          "pleased" => <span class="pleased">
            <strong>"{row.pleased}"</strong>" of {share.got.size}"
          </span>
          "which" => <Marks titles={@titles} got={share.got}/>
          else => <span class="ticked">"{row.ticked}"</span>
        }
      }
    </data_table.Table>
    if @table.page_count > 1 { <data_table.Footer table={@table}/> }
  </div>
}

view Marks(titles: Titles, got: List<Bool>) {
  <span class="marks">
    for i, is_ticked in got key i {
      if is_ticked {
        <span class="got" data-tip={titles.at(i)}>"{i + 1}"</span>
      } else {
        <span></span>
      }
    }
  </span>
}
