const a = 0
const b = 1
const one = 6
const a1 = Crossing { lettered: a, numbered: one }
const start: Pose = [0; 12]

// The notches make an L, so bar 1 has to go all the way down before bar A can go right.
const lock = Lock {
  teeth: [
    Tooth {
      crossing: a1,
      notches: [[true, true, true], [false, false, true], [false, false, true]],
    },
  ],
  latches: [Latch { bar: a, release: :forth }],
}

fn pose_with(stop_of_a: bars.Stop, stop_of_one: bars.Stop) -> Pose {
  [stop_of_a, 0, 0, 0, 0, 0, stop_of_one, 0, 0, 0, 0, 0]
}

test "a tooth that meets wood blames the bar that it meets" {
  square = Square { crossing: a1, column: 1, row: 0 }
  expect lock.push(start, Move { bar: a, way: :forth }) == :knocks(one, square)
}

test "wood that meets a tooth blames the tooth's bar" {
  square = Square { crossing: a1, column: 1, row: 1 }
  expect lock.push(pose_with(1, 2), Move { bar: one, way: :back }) == :knocks(a, square)
}

test "a tooth slides along its notches" {
  expect lock.push(start, Move { bar: one, way: :forth }) == :slides(pose_with(0, 1))
  expect lock.push(pose_with(0, 2), Move { bar: a, way: :forth }) == :slides(pose_with(1, 2))
}

test "a bar at its last stop blames nobody" {
  expect lock.push(start, Move { bar: b, way: :back }) == :at_end
}

test "a latch holds until its bar is all the way over" {
  expect lock.holder(pose_with(1, 2)) == a
  expect lock.holder(pose_with(2, 2)) is none
}
