import widgets/dialog
import widgets/shortcuts
import widgets/tabs
import widgets/toasts
import widgets/tooltips
import ./commands
import ./rules/examples
import ./state/analysis
import ./state/document
import ./state/screens { Screen }
import ./views/designing { Designing }
import ./views/exporting { Exporting }
import ./views/help { Help }
import ./views/steady { Steady }
import ./views/top_bar { TopBar }
import ./views/walking { Walking }

// An example or a file never replaces her own work unless she agrees.
claim before document.replace_with(incoming) {
  dialog.confirm returned true or examples.would_lose_work(_, incoming) returned false
}

view Page() {
  var listener = shortcuts.Listener()

  <div
    class="app"
    on.keydown={if @listener.press(event, commands.all) is some(command) { commands.run(command) }}
  >
    <TopBar>
      <tabs.Tabs
        id="screens"
        aria-label="Screens"
        items={Screen.all}
        selected={screens.current}
        on.select={screens.show(value)}
      >
        view label(tab) { {tab.title} }
      </tabs.Tabs>
    </TopBar>
    <main><tabs.Panel id="screens"><Steady><CurrentScreen/></Steady></tabs.Panel></main>
    if screens.shows_help { <Help on.close={screens.set_help(false)}/> }
    <dialog.ConfirmDialog/>
    <toasts.ToastList/>
    <tooltips.Tooltips/>
  </div>
}

view CurrentScreen() {
  if screens.current == :design {
    <Designing/>
  } else if analysis.current is some(survey) {
    if screens.current == :walk { <Walking survey={survey}/> } else { <Exporting survey={survey}/> }
  } else {
    <p class="hint" role="status">"Working out the predictions…"</p>
  }
}
