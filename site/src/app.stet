import widgets/toasts
import widgets/tooltips
import ./state/analysis
import ./state/painting
import ./views/canvas { Canvas }
import ./views/disagreements { Disagreements }
import ./views/inspector { Inspector }
import ./views/legend { Legend }
import ./views/limits { Limits }
import ./views/settings { Settings }
import ./views/strategies { StrategyCards }
import ./views/toolbox { ToolHint, Toolbox }
import ./views/top_bar { TopBar }

view Page() {
  <div class="app">
    <TopBar/>
    <main class="bench">
      <div class="controls"><Toolbox/><Settings/></div>
      <div class="stage">
        <ToolHint/>
        <Canvas/>
        <Legend/>
        <StrategyCards/>
      </div>
      <div class="results" class.stale={not analysis.is_ready}>
        if analysis.latest is some(survey) {
          <Disagreements survey={survey}/>
          <Inspector survey={survey} square={painting.selected} key={painting.selected.name()}/>
        }
        <Limits/>
      </div>
    </main>
    <toasts.ToastList/>
    <tooltips.Tooltips/>
  </div>
}
