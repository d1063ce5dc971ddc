// The title, and the commands that act on the whole design.
import icons { Icon }
import ../state/document

pub view TopBar() {
  <header>
    <hgroup>
      <h1>"Decision Maze Designer"</h1>
      <p>"Find the squares where a move gives a strategy away."</p>
    </hgroup>
    <div class="row">
      <button
        class="ghost icon"
        aria-label="Undo"
        data-tip="Undo"
        disabled={not document.can_undo}
        on.click={document.step_back()}
      >
        <Icon name={icons.undo_2}/>
      </button>
      <button
        class="ghost icon"
        aria-label="Redo"
        data-tip="Redo"
        disabled={not document.can_redo}
        on.click={document.step_forward()}
      >
        <Icon name={icons.redo_2}/>
      </button>
    </div>
  </header>
}
