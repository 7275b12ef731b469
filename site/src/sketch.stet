// The marks on the tracing sheet. Pencil is what the player suspects, and ink is what they've felt.
import ./bars { Square }
import ./lock { Lock, Mark }

pub data Sketch { guesses: Map<Square, Mark> = Map() }

// Each touch of the pencil goes on from blank to notch, to wood, and to blank again.
pub fn Sketch.pencil(edit self, square: Square) {
  // It changes this square's mark, and rubs out no other.
  claim every other: Square {
    (@guesses.get(other) == (old @guesses).get(other)) == (other != square)
  }

  match @guesses.get(square) {
    none => @guesses[square] = :notch
    some(:notch) => @guesses[square] = :wood
    some(:wood) => _ = @guesses.swap_remove(square)
  }
}

pub type Medium = pencil | ink
pub data Stroke { mark: Mark, medium: Medium }

// Ink goes over pencil, so a guess never hides what's known.
pub fn Sketch.under_ink(self, ink: Map<Square, Mark>) -> Map<Square, Stroke> {
  var strokes = Map<Square, Stroke>()
  for square, mark in @guesses { strokes[square] = Stroke { mark, medium: :pencil } }
  for square, mark in ink { strokes[square] = Stroke { mark, medium: :ink } }
  strokes
}

// Where there's no tooth, no push can tell a notch from wood, so a guess isn't judged.
fn Sketch.scored(self, lock: Lock) -> List<Square> {
  @guesses.keys().filter(square => lock.mark_at(square) is not none)
}

fn Sketch.is_right(self, square: Square, lock: Lock) -> Bool {
  @guesses.get(square) == lock.mark_at(square)
}

pub data Score { right: Int, out_of: Int }

pub fn Sketch.score(self, lock: Lock) -> Score {
  // It counts each guess at a crossing that has a tooth, whatever ink lies over it, and no other.
  spec squares = @guesses.keys()
  claim result.out_of == squares.count(square => has_tooth(lock, square))
  claim result.right == squares.count(square => @guesses.get(square) == lock.mark_at(square))

  scored = @scored(lock)
  Score { right: scored.count(square => @is_right(square, lock)), out_of: scored.size }
}

spec fn has_tooth(lock: Lock, square: Square) -> Bool {
  any tooth in lock.teeth { tooth.crossing == square.crossing }
}

pub fn Sketch.crossed_out(self, ink: Map<Square, Mark>, lock: Lock) -> List<Square> {
  // Nothing is crossed out where there's no tooth.
  claim every square in result { has_tooth(lock, square) }

  // Elsewhere, given true ink, a square is crossed out exactly when the mark on top is false.
  claim every square: Square {
    spec shown = if ink.has(square) { ink.get(square) } else { @guesses.get(square) }
    spec untruth = if lock.mark_at(square) == :notch { Mark.wood } else { Mark.notch }
    if has_tooth(lock, square) and ink.get(square) != untruth {
      result.has(square) == (shown == untruth)
    }
  }

  @scored(lock).filter(square => not @is_right(square, lock) and not ink.has(square))
}
