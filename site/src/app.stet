import ./rules/examples { Example }
import ./rules/overlay
import ./rules/strategy { Pair }
import ./rules/survey { Survey }
import ./views/arrows { Arrows, Highlights, OutOfReach }
import ./views/board { Board }
import ./views/tiles { Tokens }

view Page() {
  live design = Example.three_roads.design()
  live marks = overlay.marks(Survey(@design), Pair.all)

  <main class="flow">
    <h1>"Decision Maze Designer"</h1>
    <Board maze={@design.maze} id="maze" role="img" aria-label="Maze">
      <Highlights marks={@marks}/>
      <OutOfReach maze={@design.maze} marks={@marks}/>
      <Tokens maze={@design.maze}/>
      <Arrows marks={@marks}/>
    </Board>
  </main>
}
