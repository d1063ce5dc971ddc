// What the board's shading and marks mean.
import ./arrows { Depends, MoveCount, depends_label }

pub view Legend() {
  <ul aria-label="Key">
    <li><i class="direct"></i>"Separates on arrival"</li>
    <li><i class="detour"></i>"Only after a detour"</li>
    <li>
      <svg viewBox="-11 -11 22 22" aria-hidden="true"><MoveCount moves_left={3}/></svg>
      "Moves left for these arrows"
    </li>
    <li><svg viewBox="-11 -11 22 22" aria-hidden="true"><Depends/></svg>{depends_label}</li>
    <li><i class="hatched"></i>"Out of reach"</li>
  </ul>
}
