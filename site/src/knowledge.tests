import random
import ./attempt { Deed }
import ./bars { all_moves }
import ./maker { Design, Grade }
import ./puzzle { Puzzle }

const f_left = Move { bar: 5, way: :back }
const six_down = Move { bar: 11, way: :forth }

fn first_box_after(moves: [Move]) -> Attempt {
  puzzle = maker.build(Design { grade: :apprentice, number: 1 })
  Attempt.after(puzzle, moves.map(move => Deed.push(move)))
}

fn forecast_in(attempt: Attempt, sketch: Sketch, move: Move) -> Forecast? {
  Knowledge.of(attempt.start, attempt.history).forecast(sketch, attempt.pose, move)
}

test "pencil counts only on a square that the push aims at, and that hasn't been stood on" {
  a6 = Crossing { lettered: 0, numbered: 11 }
  (aimed_at, beside) = (a6.squares()[2], a6.squares()[1])
  for (mark, forecast) in [(Mark.wood, Forecast.doubtful), (Mark.notch, Forecast.hopeful)] {
    pencilled = Sketch { guesses: Map.of([aimed_at], square => (square, mark)) }
    elsewhere = Sketch { guesses: Map.of([beside], square => (square, mark)) }
    expect forecast_in(first_box_after([]), pencilled, six_down) == forecast
    expect forecast_in(first_box_after([]), elsewhere, six_down) == :untried
    expect forecast_in(first_box_after([six_down, six_down.reversed()]), pencilled, six_down)
      == :sure
  }
}

test "a knock stops a push, even after other bars have moved" {
  expect forecast_in(first_box_after([f_left, six_down]), Sketch {}, f_left) == :stopped
  expect forecast_in(first_box_after([f_left]), Sketch {}, f_left.reversed()) is none
}

// This goes through the history afresh for each of the six bars that the pushed one crosses.
fn plain_forecast(attempt: Attempt, sketch: Sketch, move: Move) -> Forecast? {
  var next = attempt.pose, fitting: List<Forecast> = [:untried], been_to = 0
  next[move.bar] = try Stop.of(next[move.bar] + move.way.sign)
  poses = [attempt.start] + attempt.history.map(entry => entry.pose)
  for i in 0..6 {
    (lettered, numbered) = if move.bar < 6 { (Int(move.bar), 6 + i) } else { (i, Int(move.bar)) }
    (column, row) = (next[lettered], next[numbered])
    square = Square { crossing: Crossing { lettered, numbered }, column, row }
    if attempt.history.any(entry => entry.outcome.knock() == square) { fitting.push(:stopped) }
    if poses.any(pose => pose[lettered] == column and pose[numbered] == row) {
      been_to += 1
    } else if sketch.guesses.get(square) is some(mark) {
      fitting.push(if mark == :wood { :doubtful } else { :hopeful })
    }
  }

  if been_to == 6 { fitting.push(:sure) }
  fitting.min_by(forecast => Int(forecast))
}

test "in a random game every forecast is the plain one, and comes true if it's certain" {
  set_time_limit(120s)
  design = Design { grade: each(Grade.all), number: each(1, 2) }
  var rng = random.stream(design.number, Int(design.grade)), met = Set<Forecast?>()
  var attempt = Attempt(maker.build(design)), sketch = Sketch {}
  for turn in 0..200 {
    if turn % 3 == 0 {
      sketch.pencil(all_crossings[rng.below(36)].squares()[rng.below(9)])
    }

    move = all_moves[rng.below(all_moves.size)]
    forecast = forecast_in(attempt, sketch, move)
    expect forecast == plain_forecast(attempt, sketch, move)
    outcome = attempt.act(:push(move))
    expect forecast != :sure or outcome is some(:slid(_))
    expect forecast != :stopped or outcome is some(:knocked(_, _, _))
    _ = met.add(forecast)
  }

  expect met.has(:sure) and met.has(:stopped)
}

// Each latch that's known after these deeds, as in "C sure".
fn latches_after(design: Design, deeds: [Deed]) -> Text {
  attempt = Attempt.after(maker.build(design), deeds)
  known = Knowledge.of(attempt.start, attempt.history)
  known.latch_bars()
    .map(bar => "{bars.name(bar)} {known.latch_forecast(attempt.pose, bar).name}")
    .join(", ")
}

test "only a pull shows a latch" {
  first = Design { grade: :apprentice, number: 1 }
  expect latches_after(first, []) == "" and latches_after(first, [:push(f_left)]) == ""
  expect latches_after(first, [:push(f_left), :pull]) == "F stopped"
}

// Both bars start at the middle stop, and let go to the right.
test "a bar that has only trembled at its middle stop is untried at either end" {
  (holding, c_left) = (Design { grade: :master, number: 3 }, Move { bar: 2, way: :back })
  expect latches_after(holding, [:pull]) == "C stopped"
  expect latches_after(holding, [:pull, :push(c_left)]) == "C untried"
  expect latches_after(holding, [:pull, :push(c_left), :pull]) == "C stopped"

  (letting_go, e_right) = (Design { grade: :master, number: 40 }, Move { bar: 4, way: :forth })
  expect latches_after(letting_go, [:pull, :push(e_right)]) == "E untried"
}

// This tries each end that the bar might let go at, and keeps those that agree with every pull.
fn plain_latch_forecast(attempt: Attempt, bar: Bar) -> Forecast? {
  pulls = attempt.history.filter(entry => entry.outcome == :held(bar))
  if pulls.is_empty() { return none }
  ends = [0, 2].filter(end => pulls.all(pull => pull.pose[bar] != end))
  if not ends.has(attempt.pose[bar]) { return :stopped }
  if ends.size == 1 { :sure } else { :untried }
}

// The maker's way, with pulls and detours strewn along it.
fn wandering(puzzle: Puzzle, edit rng: random.Rng) -> List<Deed> {
  var attempt = Attempt(puzzle)
  for onward in puzzle.opening() {
    stray = all_moves[rng.below(all_moves.size)]
    has_strayed = attempt.act(:push(stray)) is some(:slid(_))
    if rng.below(4) == 0 and not puzzle.lock.is_free(attempt.pose) { _ = attempt.act(:pull) }
    if has_strayed { _ = attempt.act(:push(stray.reversed())) }
    _ = attempt.act(:push(onward))
  }

  attempt.deeds()
}

test "in a random game each latch's mark is the plain one, and is true of the lock" {
  set_time_limit(120s)
  var met = Set<Forecast>()
  for number in 1..=24 {
    made = maker.build(Design { grade: Grade.all[number % 3], number })
    var rng = random.stream(number, 0), attempt = Attempt(made)
    for deed in wandering(made, edit rng) {
      _ = attempt.act(deed)
      known = Knowledge.of(attempt.start, attempt.history)
      expect known.latch_bars().map(bar => Int(bar))
        == [0, 1, 2, 3, 4, 5].filter(bar => plain_latch_forecast(attempt, bar) is not none)

      for bar in known.latch_bars() {
        forecast = known.latch_forecast(attempt.pose, bar)
        is_holding = made.lock.latches.any(it => it.bar == bar and not it.is_released(attempt.pose))
        expect forecast == plain_latch_forecast(attempt, bar)
        expect forecast == :untried or is_holding == (forecast == :stopped)
        _ = met.add(forecast)
      }
    }
  }

  expect met == Set.of([Forecast.stopped, Forecast.sure, Forecast.untried])
}
