// The parts of the map that only set the scene.
import ../rules/valley { Reach }
import ../screen
import ./geography { coast, waves }
import ./planting { plant_trees }

live trees = plant_trees(screen.layout)

pub view Land() {
  <g>
    <rect class="ground" width={screen.layout.width} height={screen.layout.height}/>
    // Some of the trees stand on low hills.
    for index, tree in @trees key index {
      if index % 9 == 0 {
        <g class="hill" transform="{tree.translate()} rotate({index * 7 % 50 - 25})">
          <ellipse rx="96" ry="52"/>
          <ellipse rx="62" ry="31"/>
        </g>
      }
    }
    <path class="beach" d={coast(screen.layout)}/>
  </g>
}

pub view Woods(has_marsh_mill: Bool) {
  for index, tree in @trees key index {
    <g transform="{tree.translate()} scale({0.85 + F64(index % 4) * 0.1})">
      <ellipse class="shadow" cx="3" cy="9" rx="9" ry="3"/>
      <path class="trunk" d="M0 2v7"/>
      if tree.x % 3 == 0 {
        <circle class="broadleaf" cy="-3" r="8.5"/>
      } else {
        <path class="pine" d="M0-17 6-6H3L9 5H-9L-3-6H-6Z"/>
      }
    </g>
  }
  for reach in [Reach.marsh, Reach.reeds] {
    if reach == :marsh and has_marsh_mill { continue }
    <g class="rushes" transform={screen.layout.pool(reach).translate()}>
      for (x, y) in [(-44, -20), (-27, -28), (27, -28), (44, -20)] key x {
        <path d="M{x} {y}v-15m0 15l-5-11m5 11l5-12"/>
        <path class="cattail" d="M{x} {y - 13}v-5"/>
      }
    </g>
  }
}

pub view Sea() {
  <path class="sea" d={coast(screen.layout)}/>
  for index, wave in waves(screen.layout) key index {
    <path class="waves" d="M{wave.x} {wave.y}q6-6 12 0t12 0"/>
  }
  <g transform={screen.layout.boat.translate()}>
    <g class="boat">
      <path d="M-13 3h26l-5 7h-16Z" fill="#7b4a2d"/>
      <path d="M1 1v-24l12 24ZM-2 1v-17l-9 17Z" fill="#fffaf0"/>
    </g>
  </g>
}
