// The keyboard shortcuts.
import widgets/shortcuts { Command }
import ./state/document
import ./state/painting
import ./state/screens { Screen }
import ./views/toolbox { Tool }

pub type Action = tool(Tool) | screen(Screen) | undo | redo | help

pub const all: List<Command<Action>> = Tool.all.map(tool => Command {
  id: Action.tool(tool),
  label: tool.label,
  keys: tool.key,
})
  + [
    Command { id: Action.undo, label: "Undo", keys: "mod+z" },
    Command { id: Action.redo, label: "Redo", keys: "mod+shift+z" },
    Command { id: Action.screen(:design), label: "Go to Design", keys: "g d" },
    Command { id: Action.screen(:walk), label: "Go to Walk", keys: "g w" },
    Command { id: Action.screen(:export), label: "Go to Export", keys: "g e" },
    Command { id: Action.help, label: "How it works", keys: "?" },
  ]

pub fn run(command: Action) {
  // A key can be pressed in the middle of a stroke, whose end might then never be heard.
  painting.release()
  match command {
    :tool(tool) => painting.choose_brush(tool.brush)
    :screen(screen) => screens.show(screen)
    :undo => document.undo()
    :redo => document.redo()
    :help => screens.set_help(true)
  }
}
