// A browser scrolls back when a page gets too short to fill the window, which would move the board
// under the pointer. So once a board has been pressed, its screen stays as tall as the window
// needs.
import page
import ../state/screens

var least_height = 0.0

// This never makes the page longer than it is.
pub fn hold() {
  box = page.rect("#steady") else return
  @least_height = min(box.height, F64(Window.size().1) - box.y)
}

// She may scroll further before the figures come. Scrolling up gives the room back.
task follow_scrolling {
  run while @least_height > 0.0

  loop {
    await Window.wait_for(["scroll"])
    hold()
  }
}

task let_go {
  restart on screens.current

  @least_height = 0.0
}

pub view Steady(children: view()) {
  <div id="steady">
    children()
    <div style.height="{@least_height}px"></div>
  </div>
}
