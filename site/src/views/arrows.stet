// The predictions, as they're drawn over a maze.
import ../rules/choice { listed }
import ../rules/grid { Square }
import ../rules/maze { Maze }
import ../rules/overlay { Mark }
import ../rules/strategy { Strategy }
import ./tiles { On }

// How far from the middle of a square a strategy's arrows and lines are drawn.
pub fn lane(strategy: Strategy) -> Int { (Int(strategy) - 1) * 18 }

// Each strategy has its own shape as well as its own color. They point up.
view Arrowhead(strategy: Strategy) {
  match strategy {
    :planner => <path class="head solid planner" d="M0 -6 L7 6 H-7 Z"/>
    :short_sighted => <path class="head short_sighted" d="M-6.5 5 L0 -5 L6.5 5"/>
    :loss_averse => <path class="head hollow loss_averse" d="M0 -6 L7 6 H-7 Z"/>
  }
}

// A strategy's arrowhead, in a line of text.
pub view Swatch(strategy: Strategy) {
  <svg class="swatch" viewBox="-11 -11 22 22" aria-hidden="true">
    <Arrowhead strategy={strategy}/>
  </svg>
}

pub view Name(strategy: Strategy) {
  <span class="name"><Swatch strategy={strategy}/>{strategy.label}</span>
}

pub view Highlights(maze: Maze, marks: Map<Square, Mark>) {
  for square, mark in marks key square.name() {
    if mark.highlight == :plain { continue }
    <On square={square}>
      <rect
        class="highlight {mark.highlight.name}"
        class.see-through={maze.tile(square) == :ice}
        x="-47"
        y="-47"
        width="94"
        height="94"
        rx="7"
      />
    </On>
  }
}

// There's an arrow for every best move, so a tie has several.
pub view Arrows(marks: Map<Square, Mark>) {
  for square, mark in marks key square.name() {
    if not mark.has_arrows { continue }
    <On square={square}>
      <g class.quiet={mark.highlight == :plain}>
        for strategy in Strategy.all {
          for move in listed(mark.finding.prediction.of(strategy)) {
            (x, y) = if move.dx == 0 {
              (lane(strategy), move.dy * 36)
            } else {
              (move.dx * 36, lane(strategy))
            }
            <g
              class="arrow"
              data-move={move.name}
              transform="translate({x} {y}) rotate({Int(move) * 90})"
            >
              <Arrowhead strategy={strategy}/>
            </g>
          }
        }
      </g>
      if mark.depends_on_rewards { <g transform="translate(37 -37)"><Depends/></g> }
    </On>
  }
}

pub const depends_label = "Depends on rewards collected"

// It fits in a square's corner, which neither an arrow nor a token reaches.
pub view Depends() {
  <path class="depends" d="M0 -9 L9 0 L0 9 L-9 0 Z"><title>{depends_label}</title></path>
}

// Says which moment each highlighted square's arrows are for, in the corner across from the ◆.
pub view MovesLeft(marks: Map<Square, Mark>) {
  for square, mark in marks key square.name() {
    if mark.highlight == :plain { continue }
    <On square={square}>
      <g transform="translate(-38 -38)">
        <MoveCount moves_left={mark.finding.situation.moves_left}/>
      </g>
    </On>
  }
}

// Two digits are given a width, so that they stay clear of the arrows in any font.
pub view MoveCount(moves_left: Int) {
  <g class="moves-left">
    <rect x="-11" y="-11" width="22" height="22" rx="5"/>
    <text textLength={if moves_left > 9 { 19 } else { none }} lengthAdjust="spacingAndGlyphs">
      {moves_left}
    </text>
  </g>
}

// Shades the squares that have no mark.
pub view OutOfReach(maze: Maze, marks: Map<Square, Mark>) {
  <pattern
    id="hatching"
    width="14"
    height="14"
    patternUnits="userSpaceOnUse"
    patternTransform="rotate(45)"
  >
    <path class="hatch" d="M7 0 V14"/>
  </pattern>
  for square in maze.squares() key square.name() {
    if maze.tile(square) == :wall or marks.has(square) { continue }
    <On square={square}>
      <rect class="out-of-reach" x="-48.5" y="-48.5" width="97" height="97" rx="8"/>
    </On>
  }
}
