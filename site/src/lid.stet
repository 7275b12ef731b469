// The lid has a tile of marquetry over each crossing. Every box has its own arrangement, which says
// nothing about the lock beneath.
import random
import ./bars { Crossing, all_crossings }
import ./layout { grid_reach, lid_reach }
import ./shapes { Panel }

// Each figure is a quarter of a tile, and is repeated at every quarter turn.
table Motif | ground: Literal | dark: Str                           | light: Str {
  star      | "#b57a45"       | "M0 0L-9-9L0-35ZM37-37H22L37-22Z"   | "M0 0L9-9L0-35Z"
  pinwheel  | "#9c4f2e"       | "M0 0V-37L18.5-18.5Z"               | "M0-37H37L18.5-18.5Z"
  diamonds  | "#c99a5e"       | "M0-37L37 0H28L0-28ZM0 0V-9L9 0Z"   | "M0-22L22 0H14L0-14Z"
  frames    | "#8a5632"       | "M-31-31H31L24-24H-24ZM0 0L-6-6H6Z" | "M-19-19H19L12-12H-12Z"
  hemp      | "#a86438"       | "M0 0L37-37L9-22Z"                  | "M0 0L37-37L22-9Z"
  checks    | "#7b6a3a"       | "M0-37L12-25L0-13L-12-25Z"          | "M0 0V-9L9 0ZM37-37H19V-19H37Z"
}

// Tiles at the same distance from the middle match, so the lid is symmetrical.
fn motif_at(crossing: Crossing, seed: Int) -> Motif {
  var rng = random.new(seed)
  motifs = rng.sample(Motif.all, 4)
  at = layout.middle(crossing)
  motifs[(at.x.abs() / layout.bar_spacing + at.y.abs() / layout.bar_spacing) % motifs.size]
}

view Tile(at: layout.Point, motif: Motif) {
  <g transform="translate({at.x} {at.y})">
    <Panel reach={layout.bar_spacing / 2} fill={motif.ground} stroke="#2f1a10"/>
    for turn in 0..4 {
      <path d={motif.dark} fill="#40231a" transform="rotate({90 * turn})"/>
      <path d={motif.light} fill="#ead3a2" transform="rotate({90 * turn})"/>
    }
  </g>
}

pub view Lid(seed: Int) {
  <Panel
    reach={lid_reach + 2}
    transform="translate(3 7)"
    opacity="0.75"
    filter="url(#soft)"
    pointer-events="none"
  />
  <Panel reach={lid_reach} rx="7" transform="translate(0 4)" fill="#2a160c"/>
  <Panel reach={lid_reach} rx="7" fill="url(#walnut)" stroke="#a1744b" stroke-width="1.5"/>
  <g fill="none">
    <Panel reach={grid_reach + 26} stroke="#e0c590" stroke-width="9"/>
    <Panel reach={grid_reach + 26} stroke="#2f1a10" stroke-width="6" stroke-dasharray="8"/>
    <Panel reach={grid_reach + 3} stroke="#e0c590" stroke-width="2"/>
  </g>
  for i, crossing in all_crossings key i {
    <Tile at={layout.middle(crossing)} motif={motif_at(crossing, seed)}/>
  }
  <Panel reach={grid_reach} fill="url(#cherry)" opacity="0.24"/>
  <Panel reach={lid_reach} rx="7" fill="url(#polish)"/>
}
