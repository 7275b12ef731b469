import ./bars { Crossing }
import ./lock { Latch, Tooth }

fn lock_with(notches: [[Bool; 3]; 3]) -> Lock {
  Lock {
    teeth: [Tooth { crossing: Crossing { lettered: 0, numbered: 6 }, notches }],
    latches: [Latch { bar: 0, release: :forth }],
  }
}

test "the way goes round the wood, and no further than it has to" {
  (right, down) = (Move { bar: 0, way: :forth }, Move { bar: 6, way: :forth })
  detour = lock_with([[true; 3], [false, true, true], [true; 3]])
  expect shortest_way(detour, [0; 12]) == some([down, right, right])
}

test "a free drawer needs no moves" {
  expect shortest_way(lock_with([[true; 3]; 3]), [2; 12])?.size == 0
}

test "there's no way through a solid wall" {
  expect shortest_way(lock_with([[true; 3], [false; 3], [true; 3]]), [0; 12]) is none
}
