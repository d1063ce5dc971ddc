// The screen on which a maze is painted and studied.
import ../state/analysis
import ../state/painting
import ./canvas { Canvas }
import ./disagreements { Disagreements }
import ./inspector { Inspector }
import ./legend { Legend }
import ./limits { Limits }
import ./settings { Settings }
import ./strategies { StrategyCards }
import ./toolbox { ToolHint, Toolbox }

pub view Designing() {
  <div class="bench">
    <div class="controls"><Toolbox/><Settings/></div>
    <div class="stage">
      <p class="hint" class.working={not analysis.is_ready}>
        <span class="usual"><ToolHint/></span>
        if not analysis.is_ready { <span class="instead">"Working out the predictions…"</span> }
      </p>
      <Canvas/>
      <Legend/>
      <StrategyCards/>
    </div>
    <div class="results figures" class.stale={not analysis.is_ready}>
      if analysis.latest is some(survey) {
        <Disagreements survey={survey}/>
        <Inspector survey={survey} square={painting.selected} key={painting.selected.name()}/>
      }
      <Limits/>
    </div>
  </div>
}
