// The brushes.
import icons { Icon }
import ../rules/maze { Brush, Points }
import ../state/painting

pub table Tool | key: Str | brush: Brush? | label: Str | hint: Str {
  inspect      | "i"      | none          | "Inspect"  | "Pick a square to see each strategy's reasons, or a brush to paint."
  wall         | "w"      | :wall         | "Wall"     | "Drag to paint walls, which nobody can enter."
  reward       | "r"      | :reward       | "Reward"   | "Click to place a reward, which pays once."
  penalty      | "p"      | :penalty      | "Penalty"  | "Drag to paint penalties, which cost points on every visit."
  ice          | "l"      | :ice          | "Slippery" | "Drag to paint slippery floor. A move off it may veer to either side."
  start        | "s"      | :start        | "Start"    | "Click where the participant begins."
  erase        | "e"      | :floor        | "Erase"    | "Drag to clear squares back to plain floor."
}

table icon_for(tool: Tool) -> icons.Drawing {
  :inspect => icons.mouse_pointer_2
  :wall    => icons.brick_wall
  :reward  => icons.circle_plus
  :penalty => icons.octagon_minus
  :ice     => icons.snowflake
  :start   => icons.map_pin
  :erase   => icons.eraser
}

pub view Toolbox() {
  <section class="panel" aria-label="Paint">
    <h2>"Paint"</h2>
    <div class="tools">
      for tool in Tool.all {
        <button
          class="plain tool tool-{tool.name}"
          aria-pressed={painting.brush == tool.brush}
          on.click={painting.choose_brush(tool.brush)}
        >
          <Icon name={icon_for(tool)}/>{tool.label}
        </button>
      }
    </div>
    <div class="amounts" role="group" aria-label="Points">
      for amount in 1..=9 {
        <button
          class="plain"
          aria-label={amount.with_noun("point", "points")}
          aria-pressed={painting.points == amount}
          disabled={painting.brush is not some(:reward | :penalty)}
          on.click={painting.choose_points(amount)}
        >
          {amount}
        </button>
      }
    </div>
  </section>
}

pub view ToolHint() {
  for tool in Tool.all {
    if tool.brush == painting.brush { {tool.hint} }
  }
}
