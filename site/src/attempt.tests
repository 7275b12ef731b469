import ./lock { Latch }

const a1 = Crossing { lettered: 0, numbered: 6 }
const a_left = Move { bar: 0, way: :back }
const one_up = Move { bar: 6, way: :back }

// Bar A holds the drawer, and can't go left until bar 1 has gone up twice.
fn small_puzzle() -> Puzzle? {
  open = try Puzzle.open([a1], [Latch { bar: 0, release: :back }], [0; 12])
  open.closed_by(a_left.reversed())?.closed_by(one_up.reversed())?.closed_by(one_up.reversed())
}

fn after(deeds: [Deed]) -> Attempt {
  Attempt.after(small_puzzle() else panic("each move has a stop"), deeds)
}

fn square(column: bars.Stop, row: bars.Stop) -> Square { Square { crossing: a1, column, row } }

test "the drawer opens only once it's free, and that ends the attempt" {
  var attempt = after([])
  expect attempt.act(:pull) == :held(0)
  expect attempt.act(:push(a_left)) == :knocked(a_left, 6, square(0, 2))
  for move in [one_up, one_up, a_left] { expect attempt.act(:push(move)) == :slid(move) }
  expect attempt.act(:push(a_left)) == :at_end(a_left)
  expect attempt.act(:pull) == :opened
  expect attempt.act(:push(a_left.reversed())) is none
  expect (attempt.steps(), attempt.knocks()) == (3, 2)
}

test "leaning on a stuck bar is one knock" {
  expect after([:push(a_left), :push(a_left), :push(a_left)]).knocks() == 1
}

test "stepping back goes all the way to the start, and no further" {
  var attempt = after([:push(one_up), :pull, :push(one_up), :push(a_left)])
  for move in [a_left, one_up, one_up] {
    expect attempt.step_back() == move.reversed()
    _ = attempt.act(:push(move.reversed()))
  }

  expect attempt.step_back() is none
}

test "nothing is known of a crossing until a knock shows that it has a tooth" {
  expect after([:push(one_up)]).felt().size == 0

  felt = after([:push(one_up), :push(a_left)]).felt()
  expect felt.size == 3
  expect felt.get(square(0, 1)) == :wood
  expect felt.get(square(1, 1)) == :notch and felt.get(square(1, 2)) == :notch
}

test "the history keeps a deed that's done again later, and only merges leaning" {
  (knock, up, down) = (Deed.push(a_left), Deed.push(one_up), Deed.push(one_up.reversed()))
  attempt = after([knock, knock, up, down, knock, up, :pull, :pull])
  expect attempt.history.map(entry => entry.outcome.deed()) == [knock, up, down, knock, up, :pull]
  expect attempt.history.map(entry => Int(entry.pose[6])) == [2, 1, 2, 2, 1, 1]
}
