// What the page says about the things that happen to the box.
import ./attempt { Outcome }
import ./bars { Move, Square, Way, name }
import ./sketch { Stroke }

table way_name(is_lettered: Bool, way: Way) -> Str {
  true  | :back  => "left"
  true  | :forth => "right"
  false | :back  => "up"
  false | :forth => "down"
}

pub fn direction(move: Move) -> Text { way_name(bars.is_lettered(move.bar), move.way) }

pub fn describe(outcome: Outcome) -> Text {
  match outcome {
    :slid(move) => "Bar {name(move.bar)} slides {direction(move)}."
    :knocked(move, blocker, _) =>
      "Bar {name(move.bar)} won't go {direction(move)}. Bar {name(blocker)} trembles."
    :at_end(move) => "Bar {name(move.bar)} is as far {direction(move)} as it goes."
    :held(bar) => "The drawer is held fast. Bar {name(bar)} trembles."
    :opened => "The drawer slides open."
  }
}

const row_names: [Str; 3] = ["Bottom", "Middle", "Top"]
const column_names: [Str; 3] = ["left", "center", "right"]

pub fn place(square: Square) -> Text { "{row_names[square.row]} {column_names[square.column]}" }

pub fn meaning(stroke: Stroke) -> Text {
  "{stroke.mark.name}, {if stroke.medium == :ink { "felt" } else { "suspected" }}"
}
