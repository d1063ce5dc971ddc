// What each strategy thinks of each move, in one situation.
import fields
import extra/data_table
import ../rules/choice { listed }
import ../rules/grid { Direction }
import ../rules/strategy { Prediction, Strategy }
import ../rules/survey { Finding }
import ./arrows { Name }
import ./wording

data Row is fields.Fields { strategy: Strategy }

pub view Reasons(finding: Finding) {
  live table = data_table.table(
    Strategy.all.map(strategy => Row { strategy }),
    row => row.strategy.name,
    columns(),
  )

  <p class="verdict" class.separates={not finding.prediction.separated_pairs().is_empty()}>
    {verdict(finding.prediction)}
  </p>
  <data_table.Table
    table={@table}
    label="What each move is worth"
    class="compact reasons"
    cards={false}
  >
    view cell(row, field) {
      if Direction.from_name(field) is some(move) {
        <Worth finding={finding} strategy={row.strategy} move={move}/>
      } else {
        <Name strategy={row.strategy}/>
        if listed(finding.prediction.of(row.strategy)).size > 1 {
          <small class="tie">" tie"</small>
        }
      }
    }
  </data_table.Table>
  <small class="muted">"Points as each strategy counts them, best moves boxed."</small>
  if has_close_call(finding) {
    <small class="muted">"≈ falls short of the best by less than a millionth."</small>
  }
}

fn has_close_call(finding: Finding) -> Bool {
  Strategy.all.any(strategy => {
    (worths, best) = (finding.points[Int(strategy)], finding.prediction.of(strategy))
    Direction.all.any(move => wording.is_too_close(worths, best, move))
  })
}

view Worth(finding: Finding, strategy: Strategy, move: Direction) {
  (worths, best) = (finding.points[Int(strategy)], finding.prediction.of(strategy))

  if wording.worth(worths, best, move) is some(shown) {
    if best.at(move) {
      <mark class="worth {strategy.name}">{shown}</mark>
    } else {
      <span class="worth">{shown}</span>
    }
  } else {
    <span class="worth">"·"</span>
  }
}

fn columns() -> List<data_table.Column> {
  [data_table.column("strategy", "Strategy", sortable: false)] + Direction.all.map(
    move => data_table.column(move.name, move.arrow, sortable: false, has_data: false)
  )
}

fn verdict(prediction: Prediction) -> Text {
  pairs = prediction.separated_pairs()
  match pairs {
    [] => "Separates nobody: each pair shares a best move."
    [pair] => "Separates {pair.first.label} from {pair.second.label}."
    [one, other] => {
      loner = if one.first == other.first { one.first } else { one.second }
      "Separates {loner.label} from the other two."
    }
    else => "Separates all three strategies."
  }
}
