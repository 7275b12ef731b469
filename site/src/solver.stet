// Finds the fewest moves that free the drawer, by searching breadth first. Making one box takes
// hundreds of searches, so this works on a packed copy of the lock.
import ./bars { Bar, Move, Pose, all_moves, bar_count }
import ./lock { Lock, Tooth }

// A pose, with two bits for each bar's stop.
type Packed = u32

fn pack(pose: Pose) -> Packed {
  var packed: Packed = 0
  for bar, stop in pose { packed |= u32(stop) << (2 * bar) }
  packed
}

fn stop_of(pose: Packed, bar: Bar) -> u32 { (pose >> (2 * bar)) & 3 }

// Only the moving bar's own teeth can stop it, so those are all that this is given.
fn slide(pose: Packed, move: Move, teeth: [Tooth]) -> Packed? {
  if Int(stop_of(pose, move.bar)) == 1 + move.way.sign { return none }
  step = u32(1) << (2 * move.bar)
  next = if move.way == :forth { pose + step } else { pose - step }
  for tooth in teeth {
    column = stop_of(next, tooth.crossing.lettered)
    if not tooth.notches[column][stop_of(next, tooth.crossing.numbered)] { return none }
  }

  next
}

fn is_free(lock: Lock, pose: Packed) -> Bool {
  lock.latches.all(latch => Int(stop_of(pose, latch.bar)) == 1 + latch.release.sign)
}

// A pose that the search has reached, by a move from an earlier visit. The first has no such move.
type Visit { pose: Packed, reached_by: (Int, Move)? }

fn way_to(visits: [Visit], last: Int) -> List<Move> {
  var moves = List<Move>(), at = last
  while visits[at].reached_by is some((earlier, move)) {
    moves.push(move)
    at = earlier
  }

  moves.reversed()
}

pub fn shortest_way(lock: Lock, start: Pose) -> List<Move>? {
  teeth_of = List.filled_by(bar_count, bar => lock.teeth.filter(tooth => tooth.crossing.has(bar)))
  var visits: List<Visit> = [Visit { pose: pack(start), reached_by: none }]
  var seen = Set.of([pack(start)]), at = 0
  while at < visits.size {
    pose = visits[at].pose
    if is_free(lock, pose) { return way_to(visits, at) }
    for move in all_moves {
      next = slide(pose, move, teeth_of[move.bar]) else continue
      if seen.add(next) { visits.push(Visit { pose: next, reached_by: (at, move) }) }
    }

    at += 1
  }

  none
}
