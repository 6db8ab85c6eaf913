// A table of words by neighborhoods, shaded by score.
import fields
import extra/data_table
import ../rules/ranking { Place }
import ../state/viewed

pub data GridRow { word: Text, overall: F64 }
pub GridRow is fields.Fields

// A neighborhood's column goes by its position, since its name could be any text.
fn columns_for(places: [Place]) -> List<data_table.Column> {
  var columns: List<data_table.Column> = [
    data_table.column("word", "Word"), data_table.column("overall", "Overall"),
  ]
  for at, place in places {
    columns.push(data_table.column("{at}", place.name, numeric: true, has_data: false))
  }

  columns
}

pub view ScoreGrid(places: [Place]) {
  live rows =
    ranking.rank(viewed.listings).map(it => GridRow { word: it.word, overall: it.score() })
  live table =
    data_table.table(@rows, row => row.word, columns_for(places), default_sort: "-overall")

  <data_table.Table
    table={@table}
    label="Scores by neighborhood"
    cards={false}
    class="pin-first"
    empty="Nobody has named a word yet."
  >
    view cell(row, field) {
      if field == "word" {
        <span class="word">{row.word}</span>
      } else if field.to_int() is some(at) and places.get(at) is some(place) {
        <Shade score={ranking.standing_of(place.listings, row.word).score()}/>
      } else {
        <strong>{row.overall.to_fixed(2)}</strong>
      }
    }
  </data_table.Table>
  <data_table.Footer table={@table}/>
}

view Shade(score: F64) {
  <span class="shade" class.muted={score == 0.0} style.--strength="{(70.0 * score).round()}%">
    if score == 0.0 { "–" } else { "{score.to_fixed(2)}" }
  </span>
}
