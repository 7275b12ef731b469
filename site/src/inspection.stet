// Looks over a finished box. The page doesn't use this: maker.tests and slow/every_box.stet do.
import codec
import sha256
import ./bars { Move }
import ./lock { Tooth }
import ./maker { Grade }
import ./puzzle { Puzzle }

pub fn is_up_to_grade(puzzle: Puzzle, grade: Grade) -> Bool {
  puzzle.lock.holder(puzzle.start()) is not none
    and puzzle.opening().size == grade.steps
    and Set.of(puzzle.lock.teeth.map(tooth => tooth.crossing)).size == grade.teeth
    and Set.of(puzzle.lock.latches.map(latch => latch.bar)).size == grade.latches
}

// All that a link or a saved game relies on.
pub fn blueprint(puzzle: Puzzle) -> Text {
  stops = puzzle.start().map(stop => "{stop}")
  latches = puzzle.lock.latches.map(latch => arrow(Move { bar: latch.bar, way: latch.release }))
  var lines: List<Text> = ["stops {stops.join("")}", "latches {latches.join(" ")}"]
  for moves in puzzle.opening().chunks(20) { lines.push("way {moves.map(arrow).join(" ")}") }
  for teeth in puzzle.lock.teeth.chunks(5) { lines.push(teeth.map(carving).join("  ")) }
  lines.join("\n")
}

pub fn fingerprint(blueprints: [Text]) -> Text {
  codec.hex(sha256.sha256(blueprints.join("\n\n"))[..8])
}

fn arrow(move: Move) -> Text {
  arrows = if bars.is_lettered(move.bar) { ["←", "→"] } else { ["↑", "↓"] }
  "{bars.name(move.bar)}{arrows[Int(move.way)]}"
}

// The rows read from the top, with a dot for a notch and # for wood.
fn carving(tooth: Tooth) -> Text {
  var text = tooth.crossing.name()
  for i, square in tooth.crossing.squares() {
    if i % 3 == 0 {
      text.add(if i == 0 { " " } else { "/" })
    }

    text.add(if tooth.notches[square.column][square.row] { "." } else { "#" })
  }

  text
}
