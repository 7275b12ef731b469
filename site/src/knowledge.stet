// What the player knows for certain, and what that and their pencil say of a push or a latch.
// Nothing here is given the hidden lock, so nothing here can give it away.
import ./attempt { Attempt, Entry, is_true_blocker }
import ./bars { Bar, Crossing, Move, Pose, Square, Stop, all_crossings, bar_count, shifted }
import ./lock { Mark }
import ./puzzle { Puzzle }
import ./sketch { Sketch }

// A bar trembled at a pull while it stood at this stop.
pub data Hold { bar: Bar, stop: Stop }

// The squares that the player has been to, those that a knock has shown to be wood, and what the
// pulls have shown.
pub data Knowledge {
  been_to: Set<Square> = Set(),
  wood: Set<Square> = Set(),
  holds: Set<Hold> = Set(),
}

// The square's two bars have stood at its stops together.
spec fn has_been_to(start: Pose, history: [Entry], square: Square) -> Bool {
  square.crossing.square_at(start) == square
    or any entry in history { square.crossing.square_at(entry.pose) == square }
}

pub fn Knowledge.of(start: Pose, history: [Entry]) -> Knowledge {
  claim every square: Square {
    result.been_to.has(square) == has_been_to(start, history, square)
  }

  claim every square: Square {
    result.wood.has(square) == history.any(entry => entry.outcome.knock() == square)
  }

  claim every hold: Hold {
    result.holds.has(hold) == any entry in history {
      entry.outcome == :held(hold.bar) and entry.pose[hold.bar] == hold.stop
    }
  }

  // A long attempt comes back to the same poses again and again.
  poses = Set.of([start] + history.map(entry => entry.pose))
  Knowledge {
    been_to: squares_under(poses.keys()),
    wood: Set.of(history.filter_map(entry => entry.outcome.knock())),
    holds: Set.of(history.filter_map(hold_in)),
  }
}

fn hold_in(entry: Entry) -> Hold? {
  :held(bar) = entry.outcome else return none
  Hold { bar, stop: entry.pose[bar] }
}

fn squares_under(poses: [Pose]) -> Set<Square> {
  claim every square: Square {
    result.has(square) == any pose in poses { square.crossing.square_at(pose) == square }
  }

  var squares = Set<Square>()
  for pose in poses {
    spec before = squares
    for done, crossing in all_crossings {
      invariant every square: Square {
        squares.has(square)
          == (before.has(square) or all_crossings[..done].any(it => it.square_at(pose) == square))
      }

      _ = squares.add(crossing.square_at(pose))
    }
  }

  squares
}

pub type Forecast = stopped | sure | doubtful | hopeful | untried

// The square is at one of the bar's crossings, and its bars would stand there after the push.
spec fn aims_at(pose: Pose, move: Move, square: Square) -> Bool {
  next = shifted(pose, move) else return false
  square.crossing.has(move.bar) and square.crossing.square_at(next) == square
}

fn aim(pose: Pose, move: Move) -> List<Square>? {
  claim (result is none) == (pose[move.bar] == 1 + move.way.sign)
  claim if result is some(squares) {
    every square: Square { squares.has(square) == aims_at(pose, move, square) }
  }

  next = try shifted(pose, move)
  all_crossings.filter(it => it.has(move.bar)).map(it => it.square_at(next))
}

// It's none for a push past the last stop.
pub fn Knowledge.forecast(self, sketch: Sketch, pose: Pose, move: Move) -> Forecast? {
  spec is_stopped = any square in @wood { aims_at(pose, move, square) }
  spec is_sure = every square: Square { not aims_at(pose, move, square) or @been_to.has(square) }
  spec is_doubtful = any square: Square {
    aims_at(pose, move, square) and not @been_to.has(square) and sketch.guesses.get(square) == :wood
  }

  spec is_hopeful = any square: Square {
    aims_at(pose, move, square)
      and not @been_to.has(square)
      and sketch.guesses.get(square) == :notch
  }

  claim match result {
    none => pose[move.bar] == 1 + move.way.sign
    some(:stopped) => is_stopped
    some(:sure) => not is_stopped and is_sure
    some(:doubtful) => not is_stopped and not is_sure and is_doubtful
    some(:hopeful) => not is_stopped and not is_sure and not is_doubtful and is_hopeful
    some(:untried) => not is_stopped and not is_sure and not is_doubtful and not is_hopeful
  }

  claim if pose[move.bar] == 1 + move.way.sign { result is none }

  aimed_at = try aim(pose, move)
  if aimed_at.any(square => @wood.has(square)) { return :stopped }
  unknown = aimed_at.filter(square => not @been_to.has(square))
  if unknown.is_empty() { return :sure }
  if unknown.any(square => sketch.guesses.get(square) == :wood) { return :doubtful }
  if unknown.any(square => sketch.guesses.get(square) == :notch) { :hopeful } else { :untried }
}

// Chalk never misleads, whatever has been pencilled.
pub proof fn a_sure_push_slides_and_a_stopped_one_knocks(
  attempt: Attempt,
  sketch: Sketch,
  move: Move,
) {
  spec forecast = Knowledge.of(attempt.start, attempt.history).forecast(sketch, attempt.pose, move)
  claim if forecast == :sure { attempt.lock.push(attempt.pose, move) is :slides(_) }
  claim if forecast == :stopped { attempt.lock.push(attempt.pose, move) is :knocks(_, _) }
}

// The bars that have trembled at a pull, in alphabetical order.
pub fn Knowledge.latch_bars(self) -> List<Bar> {
  claim every bar: Bar {
    result.has(bar) == any hold in @holds { hold.bar == bar }
  }

  claim every i in 1..result.size { result[i - 1] < result[i] }

  var found = List<Bar>()
  for bar in 0..bar_count {
    if @has_held(bar) { found.push(bar) }
  }

  found
}

fn Knowledge.has_held(self, bar: Bar) -> Bool { @holds.any(hold => hold.bar == bar) }

// A latch lets go at just one end of its bar's travel. So it always holds at the middle stop, and a
// pull there can't tell which end that is.
pub fn Knowledge.latch_forecast(self, pose: Pose, bar: Bar) -> Forecast {
  // It says all that the pulls have settled, going by which ends the bar might still let go at.
  spec is_known = any hold in @holds { hold.bar == bar }
  spec may_be_free = pose[bar] != 1 and not @holds.has(Hold { bar, stop: pose[bar] })
  spec may_be_free_elsewhere = any end: Stop {
    end != 1 and end != pose[bar] and not @holds.has(Hold { bar, stop: end })
  }

  claim match result {
    :stopped => is_known and not may_be_free
    :sure => is_known and may_be_free and not may_be_free_elsewhere
    :untried => not is_known or (may_be_free and may_be_free_elsewhere)
    else => false
  }

  if not @has_held(bar) { return :untried }
  stop = pose[bar]
  if stop == 1 or @holds.has(Hold { bar, stop }) { return :stopped }
  if @holds.has(Hold { bar, stop: 2 - stop }) { :sure } else { :untried }
}

// The drawer's chalk never misleads. It takes a puzzle, since no bar of a box that opens can have a
// latch for each end.
pub proof fn a_stopped_bar_holds_the_drawer_and_a_sure_one_does_not(
  puzzle: Puzzle,
  attempt: Attempt,
  bar: Bar,
) {
  require attempt.is_at(puzzle)

  spec forecast = Knowledge.of(attempt.start, attempt.history).latch_forecast(attempt.pose, bar)
  spec is_holding = is_true_blocker(attempt.lock, attempt.pose, :pull, bar)
  claim if forecast == :stopped { is_holding }
  claim if forecast == :sure { not is_holding }
}
