// The twelve bars, and the words for where they are and where they cross.
//
// Six lettered bars run across the box and slide left and right. Six numbered bars lie on top of
// them, and slide up and down. Each bar rests at one of three stops.

pub const bar_count = 12
pub const bars_each_way = 6

pub type Bar = Int where 0 <= it < bar_count
pub type Lettered = Int where 0 <= it < bars_each_way
pub type Numbered = Int where bars_each_way <= it < bar_count

// Stop 0 is furthest left, or furthest up.
pub type Stop = Int where 0 <= it <= 2

// The stop that each bar is at.
pub type Pose = [Stop; 12]

const names: [Str; 12] = ["A", "B", "C", "D", "E", "F", "1", "2", "3", "4", "5", "6"]

pub fn name(bar: Bar) -> Str { names[bar] }

pub fn is_lettered(bar: Bar) -> Bool { bar < bars_each_way }

// Back is left or up, and forth is right or down.
pub table Way | sign: Int {
  back        | -1
  forth       | 1
}

// One whole step of one bar.
pub data Move { bar: Bar, way: Way }

pub const all_moves: List<Move> =
  List.filled_by(2 * bar_count, i => Move { bar: i / 2, way: Way.all[i % 2] })

pub proof fn no_move_is_left_out(move: Move) { claim all_moves.has(move) }

pub fn Move.reversed(self) -> Move {
  Move { bar: @bar, way: if @way == :back { :forth } else { :back } }
}

// Where a move would leave the bars if no tooth were in the way. It's none past a bar's last stop.
pub fn shifted(pose: Pose, move: Move) -> Pose? {
  var next = pose
  next[move.bar] = try Stop.of(pose[move.bar] + move.way.sign)
  next
}

pub data Crossing { lettered: Lettered, numbered: Numbered }

pub const all_crossings: List<Crossing> = List.filled_by(
  bars_each_way * bars_each_way,
  i => Crossing { lettered: i / bars_each_way, numbered: bars_each_way + i % bars_each_way },
)

pub fn Crossing.name(self) -> Text { "{name(@lettered)}{name(@numbered)}" }

pub fn Crossing.has(self, bar: Bar) -> Bool { bar == @lettered or bar == @numbered }

// One of the nine spots on a numbered bar where a crossing's tooth could stand. The column is the
// lettered bar's stop, and the row is the numbered bar's.
pub data Square { crossing: Crossing, column: Stop, row: Stop }

pub fn Crossing.square_at(self, pose: Pose) -> Square {
  Square { crossing: self, column: pose[@lettered], row: pose[@numbered] }
}

// The nine squares as they're read on the page, from the top left.
pub fn Crossing.squares(self) -> List<Square> {
  List.filled_by(9, i => Square { crossing: self, column: i % 3, row: 2 - i / 3 })
}
