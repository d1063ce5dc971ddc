import widgets/toasts
import widgets/tooltips
import ./views/canvas { Canvas }
import ./views/settings { Settings }
import ./views/toolbox { ToolHint, Toolbox }
import ./views/top_bar { TopBar }

view Page() {
  <div class="app">
    <TopBar/>
    <main class="bench">
      <div class="controls"><Toolbox/><Settings/></div>
      <div class="stage">
        <ToolHint/>
        <Canvas/>
      </div>
    </main>
    <toasts.ToastList/>
    <tooltips.Tooltips/>
  </div>
}
