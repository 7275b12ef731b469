const a1 = Crossing { lettered: 0, numbered: 6 }
const latch = Latch { bar: 0, release: :back }
const a_right = Move { bar: 0, way: :forth }
const one_down = Move { bar: 6, way: :forth }

fn closed_by(moves: [Move]) -> Puzzle? {
  var puzzle = try Puzzle.open([a1], [latch], [0; 12])
  for move in moves { puzzle = try puzzle.closed_by(move) }
  puzzle
}

test "closing cuts just the squares that the tooth passes through" {
  puzzle = closed_by([a_right, one_down, one_down]) else panic("each move has a stop")
  expect puzzle.lock.teeth[0].notches == [[true, false, false], [true, true, true], [false; 3]]
  expect puzzle.start() == [1, 0, 0, 0, 0, 0, 2, 0, 0, 0, 0, 0]
  expect puzzle.opening() == [one_down.reversed(), one_down.reversed(), a_right.reversed()]
}

test "no bar is closed past its last stop" { expect closed_by([a_right, a_right, a_right]) is none }

test "a box can't be started with its drawer hooked" {
  expect Puzzle.open([a1], [latch], [1; 12]) is none
}
