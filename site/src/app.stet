import widgets/tabs
import widgets/toasts
import widgets/tooltips
import ./state/analysis
import ./views/designing { Designing }
import ./views/top_bar { TopBar }
import ./views/versions { Versions }
import ./views/walking { Walking }

table Screen | title: Str {
  design     | "Design"
  walk       | "Walk"
  versions   | "Export"
}

var screen = Screen.design

view Page() {
  <div class="app">
    <TopBar>
      <tabs.Tabs
        id="screens"
        aria-label="Screens"
        items={Screen.all}
        selected={@screen}
        on.select={@screen = value}
      >
        view label(tab) { {tab.title} }
      </tabs.Tabs>
    </TopBar>
    <main><tabs.Panel id="screens"><CurrentScreen/></tabs.Panel></main>
    <toasts.ToastList/>
    <tooltips.Tooltips/>
  </div>
}

view CurrentScreen() {
  if @screen == :design {
    <Designing/>
  } else if analysis.current is some(survey) {
    if @screen == :walk { <Walking survey={survey}/> } else { <Versions survey={survey}/> }
  } else {
    <p class="hint" role="status">"Working out the predictions…"</p>
  }
}
