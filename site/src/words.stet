// What the page says about the things that happen to the box.
import ./attempt { Outcome }
import ./bars { Move, Square, Way, name }
import ./knowledge { Forecast }
import ./pins { Place }
import ./puzzle { Puzzle }
import ./sketch { Stroke }

table way_name(is_lettered: Bool, way: Way) -> Str {
  true  | :back  => "left"
  true  | :forth => "right"
  false | :back  => "up"
  false | :forth => "down"
}

pub fn direction(move: Move) -> Text { way_name(bars.is_lettered(move.bar), move.way) }

pub fn describe(outcome: Outcome) -> Text {
  match outcome {
    :slid(move) => "Bar {name(move.bar)} slides {direction(move)}."
    :knocked(move, blocker, _) =>
      "Bar {name(move.bar)} won't go {direction(move)}. Bar {name(blocker)} trembles."
    :at_end(move) => "Bar {name(move.bar)} is as far {direction(move)} as it goes."
    :held(bar) => "The drawer is held fast. Bar {name(bar)} trembles."
    :opened => "The drawer slides open."
  }
}

const row_names: [Str; 3] = ["Bottom", "Middle", "Top"]
const column_names: [Str; 3] = ["left", "center", "right"]

pub fn square_name(square: Square) -> Text {
  "{row_names[square.row]} {column_names[square.column]}"
}

pub fn meaning(stroke: Stroke) -> Text {
  "{stroke.mark.name}, {if stroke.medium == :ink { "felt" } else { "suspected" }}"
}

pub fn advise(outcome: Outcome, puzzle: Puzzle) -> Text {
  // After a knock, it suggests a bar that some run of pushes moves, and rules out any other.
  claim if outcome is :knocked(_, bar, _) {
    if puzzle.some_run_moves(bar) {
      result.ends_with("Moving bar {name(bar)} may line up a notch.")
    } else {
      result.ends_with("Bar {name(bar)} never moves in this box, so that way is closed for good.")
    }
  }

  match outcome {
    :slid(_) => "Pull the drawer whenever you think that it might be free."
    :knocked(_, blocker, square) => {
      prospect = if puzzle.can_ever_move(blocker) {
        "Moving bar {name(blocker)} may line up a notch."
      } else {
        "Bar {name(blocker)} never moves in this box, so that way is closed for good."
      }

      "A tooth meets wood at {square.crossing.name()}. {prospect}"
    }
    :at_end(_) => "Each bar has three stops. Push its other end to send it back."
    :held(bar) => "Bar {name(bar)} lets go at one end of its travel. Tap or drag either end of it."
    :opened => "There's something inside."
  }
}

// Gives away just the first move of a way to the drawer, and its length.
pub fn hint(way: [Move]) -> (Text, Text) {
  move = way.first() else return ("Try the drawer.", "Nothing is holding it now.")
  (
    "Try pushing bar {name(move.bar)} {direction(move)}.",
    "The drawer is {way.size.with_noun("step", "steps")} from free.",
  )
}

pub table grounds(forecast: Forecast) -> Str {
  :stopped  => "a knock has shown that one of the six squares is wood."
  :sure     => "the bars have stood at all six before."
  :doubtful => "one where they haven't stood is pencilled as wood."
  :hopeful  => "one where they haven't stood is pencilled as a notch."
  :untried  => "anything else."
}

pub fn distance(steps: Int) -> Text {
  if steps == 0 { "here" } else { "{steps.with_noun("step", "steps")} away" }
}

pub fn arrival(at: Place) -> Text {
  if at.pin is none { "Back at the start." } else { "Back at {at.name()}." }
}
