// The screen on which a maze is painted and studied.
import ../state/analysis
import ../state/painting
import ./canvas { Canvas }
import ./disagreements { Disagreements }
import ./inspector { Inspector }
import ./legend { Legend }
import ./limits { Limits }
import ./settings { Settings }
import ./strategies { StrategyCards }
import ./toolbox { ToolHint, Toolbox }

pub view Designing() {
  <div class="bench">
    <div class="controls"><Toolbox/><Settings/></div>
    <div class="stage">
      if analysis.is_ready {
        <ToolHint/>
      } else {
        <p class="hint">"Working out the predictions…"</p>
      }
      <Canvas/>
      <Legend/>
      <StrategyCards/>
    </div>
    <div class="results figures" class.stale={not analysis.is_ready}>
      if analysis.latest is some(survey) {
        <Disagreements survey={survey}/>
        <Inspector survey={survey} square={painting.selected} key={painting.selected.name()}/>
      }
      <Limits/>
    </div>
  </div>
}
