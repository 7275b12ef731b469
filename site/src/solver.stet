// Finds the fewest moves that free the drawer, by searching breadth first. Making one box takes
// hundreds of searches, so this works on a packed copy of the lock.
import ./bars { Bar, Move, Pose, all_moves, bar_count, shifted }
import ./lock { Lock, Tooth }
import ./puzzle { opens }

part solver_proof

// A pose, with two bits for each bar's stop.
type Packed = u32

fn pack(pose: Pose) -> Packed {
  claim stands_for(result, pose)

  var packed: Packed = 0
  for bar, stop in pose { packed |= u32(stop) << (2 * bar) }
  packed
}

fn stop_of(pose: Packed, bar: Bar) -> u32 { (pose >> (2 * bar)) & 3 }

// Only the moving bar's own teeth can stop it, so those are all that this is given.
fn slide(pose: Packed, move: Move, teeth: [Tooth]) -> Packed? {
  proved require every bar in 0..bar_count { stop_of(pose, bar) <= 2 }
  claim never panics
  claim every plain: Pose {
    if stands_for(pose, plain) {
      if shifted(plain, move) is some(to) and teeth.all(tooth => tooth.has_room(to)) {
        result is some(packed) and stands_for(packed, to)
      } else {
        result is none
      }
    }
  }

  if Int(stop_of(pose, move.bar)) == 1 + move.way.sign { return none }
  step = u32(1) << (2 * move.bar)
  next = if move.way == :forth { pose + step } else { pose - step }
  prove every bar in 0..bar_count {
    Int(stop_of(next, bar))
      == Int(stop_of(pose, bar)) + (if bar == move.bar { move.way.sign } else { 0 })
  } by {
    a_step_changes_one_stop(pose, move.bar, bar)
  }

  for tooth in teeth {
    column = stop_of(next, tooth.crossing.lettered)
    if not tooth.notches[column][stop_of(next, tooth.crossing.numbered)] { return none }
  }

  next
}

fn is_free(lock: Lock, pose: Packed) -> Bool {
  lock.latches.all(latch => Int(stop_of(pose, latch.bar)) == 1 + latch.release.sign)
}

// A pose that the search has reached, by a move from an earlier visit. The first has no such move.
// `way` is all the moves from the start, which only the proof keeps.
type Visit { pose: Packed, reached_by: (Int, Move)?, way: ProofOnly<List<Move>> }

fn way_to(visits: [Visit], last: Int) -> List<Move> {
  proved require are_linked(visits) and 0 <= last < visits.size
  claim result == visits[last].way

  var moves = List<Move>(), at = last
  while visits[at].reached_by is some((earlier, move)) {
    invariant 0 <= at < visits.size and visits[at].way + moves.reversed() == visits[last].way

    moves.push(move)
    at = earlier
  }

  moves.reversed()
}

pub fn shortest_way(lock: Lock, start: Pose) -> List<Move>? {
  require lock.fits(start)

  // The way frees the drawer. If there's any way, it finds one, and no other is shorter.
  claim if result is some(way) { opens(lock, start, way) }
  claim every other: List<Move> {
    if opens(lock, start, other) { result is some(way) and way.size <= other.size }
  }

  teeth_of = List.filled_by(bar_count, bar => lock.teeth.filter(tooth => tooth.crossing.has(bar)))
  var visits: List<Visit> = [Visit { pose: pack(start), reached_by: none, way: proof_only([]) }]
  var seen = Set.of([pack(start)]), at = 0
  while at < visits.size {
    invariant 0 <= at <= visits.size
    invariant are_linked(visits)
    invariant are_true(lock, start, visits)
    invariant reaches(visits, start, 0)
    invariant are_visited(visits, seen)
    invariant if at < visits.size { are_in_order(visits, at) }
    invariant every i in 0..at { is_searched(lock, visits, visits[i], all_moves) }

    pose = visits[at].pose
    if is_free(lock, pose) {
      proof a_walk_opens(lock, start, visits[at].way, [])
      prove every other: List<Move> {
        if opens(lock, start, other) { visits[at].way.size <= other.size }
      } by {
        no_way_is_missed(lock, visits, at, start, 0, other)
      }

      return way_to(visits, at)
    }

    for tried, move in all_moves {
      invariant at < visits.size and visits[at].pose == pose
      invariant are_linked(visits)
      invariant are_true(lock, start, visits)
      invariant reaches(visits, start, 0)
      invariant are_visited(visits, seen)
      invariant are_in_order(visits, at)
      invariant every i in 0..at { is_searched(lock, visits, visits[i], all_moves) }
      invariant is_searched(lock, visits, visits[at], all_moves[..tried])

      proof slide_is_push(lock, pose, move, teeth_of[move.bar])
      next = slide(pose, move, teeth_of[move.bar]) else continue
      if seen.add(next) {
        spec way = visits[at].way + [move]
        visits.push(Visit { pose: next, reached_by: (at, move), way: proof_only(way) })
      }
    }

    at += 1
  }

  prove every other: List<Move> { not opens(lock, start, other) } by {
    no_way_is_missed(lock, visits, at, start, 0, other)
  }

  none
}
