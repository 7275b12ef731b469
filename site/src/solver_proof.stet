// Why the search finds a way that works, and the shortest one. None of this runs.
part of solver

// A packed pose moves just as the plain one does.

spec fn stands_for(packed: Packed, pose: Pose) -> Bool {
  every bar in 0..bar_count { Int(stop_of(packed, bar)) == pose[bar] }
}

fn unpacked(packed: Packed) -> Pose {
  claim every pose: Pose {
    if stands_for(packed, pose) { result == pose }
  }

  var pose: Pose = [0; 12]
  for bar in 0..bar_count { pose[bar] = min(Int(stop_of(packed, bar)), 2) }
  pose
}

proof fn a_step_changes_one_stop(pose: Packed, moved: Bar, bar: Bar) {
  spec step = u32(1) << (2 * moved)
  spec change = if bar == moved { 1 } else { 0 }
  claim if stop_of(pose, moved) < 3 {
    pose + step <= u32.max_value()
      and stop_of(pose +% u32(step), bar) == stop_of(pose, bar) + change
  }

  claim if stop_of(pose, moved) > 0 {
    pose >= step and stop_of(pose -% u32(step), bar) == stop_of(pose, bar) - change
  }
}

spec fn is_sound(lock: Lock, packed: Packed) -> Bool {
  stands_for(packed, unpacked(packed)) and lock.fits(unpacked(packed))
}

proof fn slide_is_push(lock: Lock, packed: Packed, move: Move, teeth: [Tooth]) {
  require is_sound(lock, packed)
  require teeth == lock.teeth.filter(tooth => tooth.crossing.has(move.bar))
  claim match slide(packed, move, teeth) {
    some(next) =>
      is_sound(lock, next) and lock.push(unpacked(packed), move) == :slides(unpacked(next))
    none => lock.push(unpacked(packed), move) is not :slides(_)
  }
}

// Each visit's way really leads to it.

spec fn end_of_way(lock: Lock, start: Pose, way: [Move]) -> Pose? {
  move = way.last() else return start
  :slides(next) = lock.push(try end_of_way(lock, start, way[..way.size - 1]), move) else return none
  next
}

proof fn a_way_leads_on(lock: Lock, start: Pose, way: [Move], rest: [Move], goal: Goal) {
  claim if end_of_way(lock, start, way) is some(pose) and leads_to(lock, pose, rest, goal) {
    leads_to(lock, start, way + rest, goal)
  }

  if way.last() is some(move) {
    a_way_leads_on(lock, start, way[..way.size - 1], [move] + rest, goal)
  }
}

proof fn opening_is_freeing(lock: Lock, pose: Pose, way: [Move]) {
  claim opens(lock, pose, way) == leads_to(lock, pose, way, :free_drawer)

  if way.first() is some(move) and lock.push(pose, move) is :slides(next) {
    opening_is_freeing(lock, next, way[1..])
  }
}

spec fn are_true(lock: Lock, start: Pose, visits: [Visit]) -> Bool {
  every visit in visits {
    is_sound(lock, visit.pose) and end_of_way(lock, start, visit.way) == unpacked(visit.pose)
  }
}

spec fn are_linked(visits: [Visit]) -> Bool {
  every i, visit in visits {
    match visit.reached_by {
      some((earlier, move)) => 0 <= earlier < i and visit.way == visits[earlier].way + [move]
      none => visit.way.is_empty()
    }
  }
}

// No shorter way is missed.

spec fn are_visited(visits: [Visit], seen: Set<Packed>) -> Bool {
  every pose in seen {
    any visit in visits { visit.pose == pose }
  }
}

spec fn reaches(visits: [Visit], pose: Pose, steps: Int) -> Bool {
  any visit in visits { unpacked(visit.pose) == pose and visit.way.size <= steps }
}

// Nearer poses come first, and none is more than a step further than the one that's being searched.
spec fn are_in_order(visits: [Visit], at: Int) -> Bool {
  every j, later in visits {
    later.way.size <= visits[at].way.size + 1
      and every i in 0..j { visits[i].way.size <= later.way.size }
  }
}

// Wherever one of these moves leads has been reached as well.
spec fn is_searched(lock: Lock, visits: [Visit], visit: Visit, moves: [Move]) -> Bool {
  every move in moves {
    if lock.push(unpacked(visit.pose), move) is :slides(next) {
      reaches(visits, next, visit.way.size + 1)
    }
  }
}

spec fn is_unmet(lock: Lock, visits: [Visit], count: Int, goal: Goal) -> Bool {
  every i in 0..count { not leads_to(lock, unpacked(visits[i].pose), [], goal) }
}

// The goal has its shortest way, or else none of the first `count` visits meets it.
spec fn is_settled(
  lock: Lock,
  start: Pose,
  visits: [Visit],
  count: Int,
  found: List<Move>?,
  goal: Goal,
) -> Bool {
  if found is none {
    is_unmet(lock, visits, count, goal)
  } else {
    is_shortest(lock, start, found, goal)
  }
}

// A way to an unmet goal has to leave the poses that have been searched, so it's at least as long
// as the way to the first one that hasn't.
proof fn no_way_is_missed(
  lock: Lock,
  visits: [Visit],
  at: Int,
  pose: Pose,
  steps: Int,
  way: [Move],
  goal: Goal,
) {
  require 0 <= at <= visits.size and if at < visits.size { are_in_order(visits, at) }
  require every i in 0..at { is_searched(lock, visits, visits[i], all_moves) }
  require is_unmet(lock, visits, at, goal)
  claim if reaches(visits, pose, steps) and leads_to(lock, pose, way, goal) {
    at < visits.size and visits[at].way.size <= steps + way.size
  }

  if way.first() is some(move) and lock.push(pose, move) is :slides(next) {
    bars.no_move_is_left_out(move)
    no_way_is_missed(lock, visits, at, next, steps + 1, way[1..], goal)
  }
}
