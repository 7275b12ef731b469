// Finds the fewest moves that free the drawer, or that reach a pose, by searching breadth first.
// Making one box takes hundreds of searches, so this works on a packed copy of the lock.
import ./bars { Bar, Move, Pose, all_moves, bar_count, shifted }
import ./lock { Lock, Tooth }
import ./puzzle { opens }

part solver_proof

// A pose, with two bits for each bar's stop.
type Packed = u32

fn pack(pose: Pose) -> Packed {
  claim stands_for(result, pose)

  var packed: Packed = 0
  for bar, stop in pose { packed |= u32(stop) << (2 * bar) }
  packed
}

fn stop_of(pose: Packed, bar: Bar) -> u32 { (pose >> (2 * bar)) & 3 }

// Only the moving bar's own teeth can stop it, so those are all that this is given.
fn slide(pose: Packed, move: Move, teeth: [Tooth]) -> Packed? {
  proved require every bar in 0..bar_count { stop_of(pose, bar) <= 2 }
  claim never panics
  claim every plain: Pose {
    if stands_for(pose, plain) {
      if shifted(plain, move) is some(to) and teeth.all(tooth => tooth.has_room(to)) {
        result is some(packed) and stands_for(packed, to)
      } else {
        result is none
      }
    }
  }

  if Int(stop_of(pose, move.bar)) == 1 + move.way.sign { return none }
  step = u32(1) << (2 * move.bar)
  next = if move.way == :forth { pose + step } else { pose - step }
  prove every bar in 0..bar_count {
    Int(stop_of(next, bar))
      == Int(stop_of(pose, bar)) + (if bar == move.bar { move.way.sign } else { 0 })
  } by {
    a_step_changes_one_stop(pose, move.bar, bar)
  }

  for tooth in teeth {
    column = stop_of(next, tooth.crossing.lettered)
    if not tooth.notches[column][stop_of(next, tooth.crossing.numbered)] { return none }
  }

  next
}

pub type Goal = free_drawer | pose(Pose)

fn Goal.is_met(self, lock: Lock, packed: Packed) -> Bool {
  claim every plain: Pose {
    if stands_for(packed, plain) { result == leads_to(lock, plain, [], self) }
  }

  match self {
    :free_drawer =>
      lock.latches.all(latch => Int(stop_of(packed, latch.bar)) == 1 + latch.release.sign)
    :pose(pose) => {
      for bar, stop in pose {
        if Int(stop_of(packed, bar)) != stop { return false }
      }

      true
    }
  }
}

// Every one of the moves slides, and the goal is met after the last.
pub spec fn leads_to(lock: Lock, pose: Pose, moves: [Move], goal: Goal) -> Bool {
  move = moves.first() else {
    return if goal is :pose(wanted) { pose == wanted } else { lock.is_free(pose) }
  }

  lock.push(pose, move) is :slides(next) and leads_to(lock, next, moves[1..], goal)
}

// The way leads to the goal, and no other is shorter. It's none only if there's no way.
pub spec fn is_shortest(lock: Lock, start: Pose, found: List<Move>?, goal: Goal) -> Bool {
  (if found is some(way) { leads_to(lock, start, way, goal) }) and every other: List<Move> {
    if leads_to(lock, start, other, goal) { found is some(way) and way.size <= other.size }
  }
}

// A pose that the search has reached, by a move from an earlier visit. The first has no such move.
// `way` is all the moves from the start, which only the proof keeps.
type Visit { pose: Packed, reached_by: (Int, Move)?, way: ProofOnly<List<Move>> }

fn way_to(visits: [Visit], last: Int) -> List<Move> {
  proved require are_linked(visits) and 0 <= last < visits.size
  claim result == visits[last].way

  var moves = List<Move>(), at = last
  while visits[at].reached_by is some((earlier, move)) {
    invariant 0 <= at < visits.size and visits[at].way + moves.reversed() == visits[last].way

    moves.push(move)
    at = earlier
  }

  moves.reversed()
}

pub fn shortest_way(lock: Lock, start: Pose) -> List<Move>? {
  require lock.fits(start)

  // The way frees the drawer. If there's any way, it finds one, and no other is shorter.
  claim if result is some(way) { opens(lock, start, way) }
  claim every other: List<Move> {
    if opens(lock, start, other) { result is some(way) and way.size <= other.size }
  }

  prove every way: List<Move> {
    opens(lock, start, way) == leads_to(lock, start, way, :free_drawer)
  } by {
    opening_is_freeing(lock, start, way)
  }

  shortest_ways(lock, start, [:free_drawer])[0]
}

// One search serves all the goals, since a master box can have tens of thousands of poses.
pub fn shortest_ways(lock: Lock, start: Pose, goals: [Goal]) -> List<List<Move>?> {
  require lock.fits(start)
  claim result.size == goals.size
  claim every i, goal in goals { is_shortest(lock, start, result[i], goal) }

  var ways: List<List<Move>?> = List.filled(goals.size, none)
  teeth_of = List.filled_by(bar_count, bar => lock.teeth.filter(tooth => tooth.crossing.has(bar)))
  var visits: List<Visit> = [Visit { pose: pack(start), reached_by: none, way: proof_only([]) }]
  var seen = Set.of([pack(start)]), at = 0
  while at < visits.size {
    invariant 0 <= at <= visits.size
    invariant are_linked(visits)
    invariant are_true(lock, start, visits)
    invariant reaches(visits, start, 0)
    invariant are_visited(visits, seen)
    invariant if at < visits.size { are_in_order(visits, at) }
    invariant every i in 0..at { is_searched(lock, visits, visits[i], all_moves) }
    invariant ways.size == goals.size
    invariant every i, goal in goals { is_settled(lock, start, visits, at, ways[i], goal) }

    pose = visits[at].pose
    for tried, goal in goals {
      invariant ways.size == goals.size
      invariant every i in 0..tried { is_settled(lock, start, visits, at + 1, ways[i], goals[i]) }
      invariant every i in tried..goals.size {
        is_settled(lock, start, visits, at, ways[i], goals[i])
      }

      if ways[tried] is not none or not goal.is_met(lock, pose) { continue }
      proof a_way_leads_on(lock, start, visits[at].way, [], goal)
      prove every other: List<Move> {
        if leads_to(lock, start, other, goal) { visits[at].way.size <= other.size }
      } by {
        no_way_is_missed(lock, visits, at, start, 0, other, goal)
      }

      ways[tried] = way_to(visits, at)
    }

    if ways.all(way => way is not none) { return ways }
    for tried, move in all_moves {
      invariant at < visits.size and visits[at].pose == pose
      invariant are_linked(visits)
      invariant are_true(lock, start, visits)
      invariant reaches(visits, start, 0)
      invariant are_visited(visits, seen)
      invariant are_in_order(visits, at)
      invariant every i in 0..at { is_searched(lock, visits, visits[i], all_moves) }
      invariant is_searched(lock, visits, visits[at], all_moves[..tried])
      invariant every i, goal in goals { is_settled(lock, start, visits, at + 1, ways[i], goal) }

      proof slide_is_push(lock, pose, move, teeth_of[move.bar])
      next = slide(pose, move, teeth_of[move.bar]) else continue
      if seen.add(next) {
        spec way = visits[at].way + [move]
        visits.push(Visit { pose: next, reached_by: (at, move), way: proof_only(way) })
      }
    }

    at += 1
  }

  prove every i, goal in goals {
    every other: List<Move> {
      ways[i] is not none or not leads_to(lock, start, other, goal)
    }
  } by {
    if ways[i] is none { no_way_is_missed(lock, visits, at, start, 0, other, goal) }
  }

  ways
}
