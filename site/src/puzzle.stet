// A box is built backward. It starts open, with solid bars, and is closed one move at a time. Each
// move cuts away just the wood that the teeth pass through, so undoing the moves always opens it.
import ./bars { Bar, Crossing, Move, Pose, Stop, shifted }
import ./lock { Latch, Lock, Tooth }

// `closing[i]` leads from `poses[i]` to `poses[i + 1]`. The player gets the last pose.
pub type Puzzle { pub readonly lock: Lock, poses: List<Pose>, pub readonly closing: List<Move> }
  claim @poses.size == @closing.size + 1
  claim every pose in @poses { @lock.fits(pose) }
  claim every i, move in @closing { shifted(@poses[i], move) == @poses[i + 1] }
  claim @lock.is_free(@poses[0])
  // A bar that no closing move has touched has been cut no room to move.
  claim every bar: Bar {
    @closing.any(move => move.bar == bar)
      or every tooth in @lock.teeth { is_trapped(tooth, bar, @poses[@closing.size][bar]) }
  }

// If the tooth is at one of the bar's crossings, it only has room with the bar at this stop.
spec fn is_trapped(tooth: Tooth, bar: Bar, stop: Stop) -> Bool {
  every pose: Pose {
    if tooth.crossing.has(bar) and tooth.has_room(pose) { pose[bar] == stop }
  }
}

fn cut(tooth: Tooth, pose: Pose) -> Tooth {
  claim result.has_room(pose)
  claim every other: Pose {
    if tooth.has_room(other) { result.has_room(other) }
  }

  var notches = tooth.notches
  notches[pose[tooth.crossing.lettered]][pose[tooth.crossing.numbered]] = true
  Tooth { ..tooth, notches }
}

// A box that's still open, with a tooth at each of these crossings. It's none if the pose would
// leave a latch hooked.
pub fn Puzzle.open(crossings: [Crossing], latches: [Latch], pose: Pose) -> Puzzle? {
  teeth = crossings.map(crossing => cut(Tooth { crossing, notches: [[false; 3]; 3] }, pose))
  lock = Lock { teeth, latches }
  if not lock.is_free(pose) { return none }
  Puzzle { lock, poses: [pose], closing: [] }
}

pub fn Puzzle.start(self) -> Pose {
  claim @lock.fits(result)

  @poses[@closing.size]
}

// The box is still open, and this move would hook its first latch.
pub spec fn Puzzle.is_first_locked_by(self, move: Move) -> Bool {
  latch = @lock.latches.first() else return false
  @closing.is_empty() and move.bar == latch.bar and move.way != latch.release
}

// The box after one more closing move, or none if that bar has no further stop.
pub fn Puzzle.closed_by(self, move: Move) -> Puzzle? {
  claim if result is some(closed) { closed.closing == @closing + [move] }
  claim if @is_first_locked_by(move) {
    result is some(closed) and not closed.lock.is_free(closed.start())
  }

  next = try shifted(@start(), move)
  Puzzle {
    lock: Lock { ..copy @lock, teeth: @lock.teeth.map(tooth => cut(tooth, next)) },
    poses: copy @poses + [next],
    closing: copy @closing + [move],
  }
}

// Every one of the moves slides, and the drawer is free after the last.
pub spec fn opens(lock: Lock, pose: Pose, moves: [Move]) -> Bool {
  move = moves.first() else return lock.holder(pose) is none
  lock.push(pose, move) is :slides(next) and opens(lock, next, moves[1..])
}

// The maker's own way in.
pub fn Puzzle.opening(self) -> List<Move> {
  claim opens(@lock, @start(), result) and result.size == @closing.size
  claim every move in @closing { result.has(move.reversed()) }

  var moves = List<Move>()
  for i, move in @closing {
    invariant opens(@lock, @poses[i], moves)

    moves.insert(0, move.reversed())
  }

  moves
}

// One of these pushes slides the bar, if they're made in turn. The others may be refused.
spec fn slides(lock: Lock, pose: Pose, pushes: [Move], bar: Bar) -> Bool {
  move = pushes.first() else return false
  :slides(next) = lock.push(pose, move) else return slides(lock, pose, pushes[1..], bar)
  move.bar == bar or slides(lock, next, pushes[1..], bar)
}

pub spec fn Puzzle.some_run_moves(self, bar: Bar) -> Bool {
  any pushes: List<Move> { slides(@lock, @start(), pushes, bar) }
}

// The wood is only cut where the maker's way goes, so a tooth traps any bar that it doesn't use.
pub fn Puzzle.can_ever_move(self, bar: Bar) -> Bool {
  claim result == @some_run_moves(bar)

  if @closing.any(move => move.bar == bar) {
    proof a_way_in_slides_its_bars(@lock, @start(), @opening(), bar)
    return true
  }

  if @lock.teeth.any(tooth => tooth.crossing.has(bar)) {
    prove every pushes: List<Move> { not slides(@lock, @start(), pushes, bar) } by {
      a_trapped_bar_never_slides(@lock, @start(), pushes, bar)
    }

    return false
  }

  spec push = Move { bar, way: if @start()[bar] == 0 { :forth } else { :back } }
  prove slides(@lock, @start(), [push], bar)
  true
}

proof fn a_way_in_slides_its_bars(lock: Lock, pose: Pose, way: [Move], bar: Bar) {
  claim if opens(lock, pose, way) and way.any(move => move.bar == bar) {
    slides(lock, pose, way, bar)
  }

  if way.first() is some(move) and lock.push(pose, move) is :slides(next) {
    a_way_in_slides_its_bars(lock, next, way[1..], bar)
  }
}

proof fn a_trapped_bar_never_slides(lock: Lock, pose: Pose, pushes: [Move], bar: Bar) {
  require any tooth in lock.teeth {
    tooth.crossing.has(bar) and is_trapped(tooth, bar, pose[bar])
  }

  claim not slides(lock, pose, pushes, bar)

  if pushes.first() is some(move) {
    spec next = if lock.push(pose, move) is :slides(to) { to } else { pose }
    a_trapped_bar_never_slides(lock, next, pushes[1..], bar)
  }
}
