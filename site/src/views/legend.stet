// What the board's shading means.

pub view Legend() {
  <ul aria-label="Key">
    <li><i class="direct"></i>"Separates on arrival"</li>
    <li><i class="detour"></i>"Only after a detour"</li>
    <li><i class="hatched"></i>"Out of reach"</li>
  </ul>
}
