import fields
import extra/data_table
import ../parts/score_bar { ScoreBar }
import ../rules/ranking { Standing }

pub data WordRow {
  word: Text,
  score: F64,
  named: Int,
  first: Int,
  position: F64?,
  prompted: Int,
  asked: Int,
}

pub WordRow is fields.Fields

fn row_for(standing: Standing) -> WordRow {
  WordRow {
    word: standing.word,
    score: standing.score(),
    named: standing.named,
    first: standing.named_first,
    position: standing.average_position(),
    prompted: standing.prompted,
    asked: standing.asked,
  }
}

pub view RankingTable(standings: [Standing], on.open: Text) {
  live columns = [
    data_table.column("word", "Word"),
    data_table.column("score", "Score", cell_class: "score-cell", searchable: false),
    data_table.column("named", "Named by", searchable: false),
    data_table.column("first", "Said first", searchable: false),
    data_table.column("position", "Average position", searchable: false),
    data_table.column("prompted", "Prompted", searchable: false),
  ]
  live rows = standings.map(row_for)
  live table = data_table.table(@rows, row => row.word, @columns, default_sort: "-score")

  <data_table.Search table={@table} label="Find a word"/>
  <data_table.Table
    table={@table}
    label="Words by score"
    cards={false}
    class="pin-first"
    empty="Nobody has named a word yet."
  >
    view cell(row, field) {
      match field {
        "word" => <button class="link word" on.click={on.open(row.word)}>{row.word}</button>
        "score" => <ScoreBar score={row.score}/>
        "named" => "{row.named} of {row.asked}"
        "position" => "{row.position?.to_fixed(1) else "–"}"
        else => "{@table.cell_text(row, field)}"
      }
    }
  </data_table.Table>
  <data_table.Footer table={@table}/>
}
