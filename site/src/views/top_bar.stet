// The title, and the commands that act on the whole design.
import icons { Icon }
import uploads
import widgets/menus
import widgets/toasts
import ../rules/examples { Example }
import ../rules/importing { Refusal }
import ../state/document
import ../state/screens

pub view TopBar(children: view()) {
  <header>
    <hgroup>
      <h1>"Decision Maze Designer"</h1>
      <p>"Find the squares where a move gives a strategy away."</p>
    </hgroup>
    children()
    <div class="row">
      <button
        class="ghost icon"
        aria-label="Undo"
        data-tip="Undo"
        disabled={not document.can_undo}
        on.click={document.undo()}
      >
        <Icon name={icons.undo_2}/>
      </button>
      <button
        class="ghost icon"
        aria-label="Redo"
        data-tip="Redo"
        disabled={not document.can_redo}
        on.click={document.redo()}
      >
        <Icon name={icons.redo_2}/>
      </button>
      <ExampleMenu/>
      <uploads.FileButton
        class="ghost"
        accept=".json"
        multiple={false}
        on.files={for file in value { open_file(file) }}
      >
        <Icon name={icons.folder_open}/>"Open"
      </uploads.FileButton>
      <button class="ghost" on.click={screens.set_help(true)}>
        <Icon name={icons.info}/>"Help"
      </button>
    </div>
  </header>
}

view ExampleMenu() {
  <menus.Menu class="ghost">
    view label() { <Icon name={icons.layout_grid}/>"Examples" }
    for example in Example.all {
      <menus.MenuItem on.click={open_example(example)}>
        <span class="example">
          <strong>{example.title}</strong><small>{example.summary}</small>
        </span>
      </menus.MenuItem>
    }
  </menus.Menu>
}

action open_example(example: Example) {
  restart if running

  _ = await document.offer(example.design(), example.title)
}

action open_file(file: File) {
  restart if running

  text = await Files.read_text(file) else return refuse(:not_exported)
  design = importing.design_in(text) catch why { return refuse(why) }
  name = Files.name(file)
  if await document.offer(design, name) { toasts.show("Opened {name}.", kind: :success) }
}

fn refuse(why: Refusal) {
  message: Text = match why {
    :not_exported => "That isn't a JSON file that was exported from here."
    :wrong_maze => "The maze in that file is wrong or missing."
    :wrong_setting(setting) => "That file's design needs {setting.name}, as a whole number "
      + "from {setting.least} to {setting.most}."
  }

  toasts.show(message, kind: :error)
}
