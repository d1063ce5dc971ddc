// What a walk's moves say about the walker.
import fields
import extra/data_table
import ../rules/strategy { Strategy }
import ../rules/walk { Footstep, Walk }
import ./arrows { Name, Swatch }
import ./wording

pub view Fit(walk: Walk) {
  live telling = walk.footsteps.filter(footstep => footstep.is_telling())

  <section class="panel" id="fit">
    <h2>"Whom do you walk like?"</h2>
    if @telling.is_empty() {
      <p class="muted">"You haven't made a choice that separates the strategies."</p>
    } else {
      <p class="muted">"This counts only your choices in situations that separate strategies."</p>
      for strategy in Strategy.all {
        matches = @telling.count(footstep => footstep.fits(strategy))
        <div class="tally {strategy.name}">
          <Name strategy={strategy}/>
          <span class="track"><span style.width="{100 * matches / @telling.size}%"></span></span>
          <b>"{matches} of {@telling.size}"</b>
        </div>
      }
    }
  </section>
}

data Row is fields.Fields { number: Int, from: Text, move: Text, points: Text }

pub view Log(walk: Walk) {
  live rows = List.filled_by(walk.footsteps.size, at => row_for(at + 1, walk.footsteps[at]))
  live columns = [
    data_table.column("number", "#", sortable: false),
    data_table.column("from", "From", sortable: false),
    data_table.column("move", "Move", sortable: false),
    data_table.column("points", "Points", sortable: false),
    data_table.column("fits", "Best for", sortable: false, has_data: false),
  ]
  live table = data_table.table(@rows, row => "{row.number}", @columns)

  <section class="panel" id="log">
    <h2>"Your moves"</h2>
    <data_table.Table
      table={@table}
      label="Your moves"
      empty="You haven't moved yet."
      class="compact"
      cards={false}
    >
      view cell(row, field) {
        if field != "fits" {
          "{@table.cell_text(row, field)}"
        } else if walk.footsteps.get(row.number - 1) is some(footstep) {
          <Fitting footstep={footstep}/>
        }
      }
    </data_table.Table>
    <small class="muted">"★ marks a choice that separates strategies."</small>
  </section>
}

view Fitting(footstep: Footstep) {
  fitting = Strategy.all.filter(strategy => footstep.fits(strategy))

  if fitting.is_empty() { "nobody" }
  for strategy in fitting {
    <span role="img" aria-label={strategy.label} data-tip={strategy.label}>
      <Swatch strategy={strategy}/>
    </span>
  }
}

fn row_for(number: Int, footstep: Footstep) -> Row {
  square = footstep.from.situation.square.name()
  Row {
    number,
    from: if footstep.is_telling() { "★ {square}" } else { square },
    move: if footstep.went == footstep.move {
      footstep.move.arrow
    } else {
      "{footstep.move.arrow} slipped {footstep.went.arrow}"
    },
    points: wording.points(F64(footstep.landing.points), 0),
  }
}
