// The cabinetmaker chooses where the teeth go, and which moves close the box. Any choice gives a
// box that opens (see puzzle.stet), so this file only has to make it a good one.
import random { Rng }
import ./bars { Bar, Crossing, Lettered, Move, Pose, all_crossings, all_moves }
import ./lock { Latch }
import ./puzzle { Puzzle, opens }
import ./solver

// `steps` is how long the maker tries to make the shortest way in.
pub table Grade | title: Str   | steps: Int | teeth: Size | latches: Size {
  apprentice    | "Apprentice" | 10         | 11          | 1
  journeyman    | "Journeyman" | 20         | 14          | 2
  master        | "Master"     | 34         | 20          | 3
}

pub const last_number = 99_999
pub type Number = Int where 1 <= it <= last_number

// The same design always gives the same box.
pub data Design { grade: Grade, number: Number }

pub fn Design.title(self) -> Text { "{@grade.title} box No. {@number}" }

// A short name for a link, such as "master-12".
pub fn Design.code(self) -> Text { "{@grade.name}-{@number}" }

pub fn Design.from_code(code: Str) -> Design? {
  (grade, some(number)) = code.cut('-') else return none
  Design { grade: try Grade.from_name(grade), number: try Number.of(try number.to_int()) }
}

const most_drafts = 12

spec fn has_no_shortcut(puzzle: Puzzle) -> Bool {
  every way: List<Move> {
    if opens(puzzle.lock, puzzle.start(), way) { way.size >= puzzle.closing.size }
  }
}

// A draft can run out of useful moves early, so the maker keeps the hardest of several.
pub fn build(design: Design) -> Puzzle {
  // Every box starts locked, and no way in is shorter than the maker's.
  claim not result.lock.is_free(result.start())
  claim has_no_shortcut(result)

  var rng = random.stream(design.number, Int(design.grade))
  var best = draft(design.grade, edit rng)
  for _ in 1..most_drafts {
    if best.closing.size == design.grade.steps { break }
    other = draft(design.grade, edit rng)
    if other.closing.size > best.closing.size { best = other }
  }

  prove not opens(best.lock, best.start(), List<Move>())
  best
}

fn draft(grade: Grade, edit rng: Rng) -> Puzzle {
  claim result.closing.size > 0 and has_no_shortcut(result)

  var puzzle = open_box(grade, edit rng)
  while puzzle.closing.size < grade.steps {
    // An open box has no shortcut, and each step keeps it so. A latch makes the first one possible.
    invariant has_no_shortcut(puzzle)
    invariant puzzle.closing.size > 0 or not puzzle.lock.latches.is_empty()

    puzzle = one_step_harder(puzzle, edit rng) else break
  }

  puzzle
}

fn open_box(grade: Grade, edit rng: Rng) -> Puzzle {
  claim result.closing.is_empty() and result.lock.latches.size == grade.latches

  var pose: Pose = [0; 12]
  for edit stop in pose { stop = 2 * rng.below(2) }

  lettered: List<Lettered> = [0, 1, 2, 3, 4, 5]
  latches = rng.sample(lettered, grade.latches).map(bar => {
    Latch { bar, release: if pose[bar] == 0 { :back } else { :forth } }
  })

  crossings = choose_crossings(grade.teeth, edit rng)
  Puzzle.open(crossings, latches, pose) else panic("each latch was made to be released here")
}

// The first eleven crossings join all twelve bars into one mechanism, and the rest tangle it.
fn choose_crossings(count: Size, edit rng: Rng) -> List<Crossing> {
  var spare = copy all_crossings, chosen = List<Crossing>()
  rng.shuffle(edit spare)

  var joined: List<Bar> = [spare[0].lettered]
  while chosen.size < count {
    bridge = spare.find_where(it => joined.has(it.lettered) != joined.has(it.numbered))
    crossing = spare.remove(bridge else rng.below(spare.size))
    joined.push(crossing.lettered)
    joined.push(crossing.numbered)
    chosen.push(crossing)
  }

  chosen
}

spec fn hooking(latch: Latch) -> Move { Move { bar: latch.bar, way: latch.release }.reversed() }

// A move's cuts can open a shortcut, so this looks for one that leaves the maker's way the
// shortest. It tries the bars that have moved least first, to bring them all into play.
fn one_step_harder(puzzle: Puzzle, edit rng: Rng) -> Puzzle? {
  claim if result is some(harder) {
    harder.closing.size == puzzle.closing.size + 1 and has_no_shortcut(harder)
  }

  // An open box can always be made harder, by hooking a latch.
  claim if puzzle.closing.is_empty() and not puzzle.lock.latches.is_empty() { result is not none }

  var moves = copy all_moves
  rng.shuffle(edit moves)
  moves.sort_by(move => puzzle.closing.count(made => made.bar == move.bar) / 2)
  prove if puzzle.closing.is_empty() and not puzzle.lock.latches.is_empty() {
    any move in moves { puzzle.is_first_locked_by(move) }
  } by {
    prove moves.has(hooking(puzzle.lock.latches[0]))
  }

  for tried, move in moves {
    invariant every i in 0..tried { not puzzle.is_first_locked_by(moves[i]) }

    harder = puzzle.closed_by(move) else continue
    prove opens(harder.lock, harder.start(), harder.opening())
    way = solver.shortest_way(harder.lock, harder.start()) else panic("every puzzle opens")
    prove way.size <= harder.closing.size
    prove if puzzle.is_first_locked_by(move) { way.size > 0 }
    if way.size == harder.closing.size { return harder }
  }

  none
}
