// Small pieces of SVG that several drawings use.
import ./bars { Bar, Pose }
import ./layout

// A square round the origin.
pub view Panel(reach: Int, ...rect) {
  <rect x={-reach} y={-reach} width={2 * reach} height={2 * reach} .../>
}

// Carries its children along with a bar.
pub view Sliding(bar: Bar, pose: Pose, children: view()) {
  live offset = layout.offset(bar, pose)

  <g class="sliding" data-bar={bars.name(bar)} style.translate="{@offset.x}px {@offset.y}px">
    children()
  </g>
}

pub view At(point: layout.Point, children: view()) {
  <g transform="translate({point.x} {point.y})">children()</g>
}
