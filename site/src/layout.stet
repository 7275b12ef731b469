// Where things are in the drawings, measured from the middle of the lid. The box and the tracing
// sheet share these measures, so that one can be laid over the other.
import ./bars { Bar, Crossing, Pose, Square, bars_each_way, is_lettered }

pub const step = 16
pub const bar_width = 60
pub const bar_spacing = 74

// Each of these is the distance from the middle to an edge.
pub const grid_reach = 3 * bar_spacing
pub const lid_reach = 272
pub const bar_reach = 332
pub const case_reach = 356

pub data Point { x: Int, y: Int }

// The line that a bar slides along.
pub fn track(bar: Bar) -> Int {
  bar % bars_each_way * bar_spacing + bar_spacing / 2 - grid_reach
}

// How far a bar has slid from its middle stop.
pub fn offset(bar: Bar, pose: Pose) -> Point {
  distance = (pose[bar] - 1) * step
  if is_lettered(bar) { Point { x: distance, y: 0 } } else { Point { x: 0, y: distance } }
}

pub fn middle(crossing: Crossing) -> Point {
  Point { x: track(crossing.numbered), y: track(crossing.lettered) }
}

// The middle of a square, with its bar at the middle stop. The rows count upward, since sliding a
// numbered bar down brings a higher square over the tooth.
pub fn middle_of_square(square: Square) -> Point {
  Point {
    x: middle(square.crossing).x + (square.column - 1) * step,
    y: middle(square.crossing).y - (square.row - 1) * step,
  }
}

// Once both bars have slid, a tooth is over the very square that the rules say it's in.
pub proof fn a_tooth_meets_its_square(crossing: Crossing, pose: Pose) {
  spec square = middle_of_square(crossing.square_at(pose))
  claim middle(crossing).x + offset(crossing.lettered, pose).x == square.x
  claim middle(crossing).y == square.y + offset(crossing.numbered, pose).y
}
