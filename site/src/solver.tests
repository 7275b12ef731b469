import ./bars { Crossing }
import ./lock { Latch, Tooth }
import ./maker

fn lock_with(notches: [[Bool; 3]; 3]) -> Lock {
  Lock {
    teeth: [Tooth { crossing: Crossing { lettered: 0, numbered: 6 }, notches }],
    latches: [Latch { bar: 0, release: :forth }],
  }
}

test "the way goes round the wood, and no further than it has to" {
  (right, down) = (Move { bar: 0, way: :forth }, Move { bar: 6, way: :forth })
  detour = lock_with([[true; 3], [false, true, true], [true; 3]])
  expect shortest_way(detour, [0; 12]) == some([down, right, right])
}

test "a free drawer needs no moves" {
  expect shortest_way(lock_with([[true; 3]; 3]), [2; 12])?.size == 0
}

test "there's no way through a solid wall" {
  expect shortest_way(lock_with([[true; 3], [false; 3], [true; 3]]), [0; 12]) is none
}

// Counts the moves to the drawer with the real `push`, a whole ring of poses at a time.
fn plain_distance(lock: Lock, start: Pose) -> Int? {
  var seen = Set.of([start]), ring: List<Pose> = [start], distance = 0
  while not ring.is_empty() {
    if ring.any(pose => lock.holder(pose) is none) { return distance }
    var outer = List<Pose>()
    for pose in ring {
      for move in all_moves {
        if lock.push(pose, move) is :slides(next) and seen.add(next) { outer.push(next) }
      }
    }

    ring = outer
    distance += 1
  }

  none
}

test "after any wandering, the way works and is the shortest" (
  number: maker.Number,
  moves: List<Move>,
) {
  set_time_limit(120s)
  puzzle = maker.build(maker.Design { grade: :apprentice, number })
  var pose = puzzle.start()
  for move in moves {
    if puzzle.lock.push(pose, move) is :slides(next) { pose = next }
  }

  way = shortest_way(puzzle.lock, pose) else panic("the box is stuck")
  expect way.size == plain_distance(puzzle.lock, pose)
  for move in way {
    :slides(next) = puzzle.lock.push(pose, move) else panic("the way is blocked")
    pose = next
  }

  expect puzzle.lock.holder(pose) is none
}

test "a plain search finds no shortcut in the harder boxes" {
  grade = each(maker.Grade.journeyman, maker.Grade.master)
  puzzle = maker.build(maker.Design { grade, number: 7 })
  expect plain_distance(puzzle.lock, puzzle.start()) == puzzle.opening().size
}

test "one search finds each goal's own way, or that it has none" {
  (right, down) = (Move { bar: 0, way: :forth }, Move { bar: 6, way: :forth })
  lock = lock_with([[true; 3], [false, true, false], [false, true, false]])
  var lowered: Pose = [0; 12], walled_in: Pose = [0; 12]
  lowered[6] = 1
  walled_in[0] = 2
  goals: List<Goal> = [:free_drawer, :pose(walled_in), :pose(lowered), :pose([0; 12])]
  expected: List<List<Move>?> = [[down, right, right], none, [down], []]
  expect shortest_ways(lock, [0; 12], goals) == expected
  expect shortest_ways(lock, [0; 12], []).is_empty()
}
