// The boxes that the player has worked on, as they're saved.
import json { Json }
import ./attempt { Attempt, Deed }
import ./bars { Square }
import ./lock { Mark }
import ./maker { Design }
import ./puzzle { Puzzle }
import ./sketch { Sketch }

pub const capacity = 40

pub data Guess { square: Square, mark: Mark }

// This has the player's deeds and not the bars' places. They go through the rules again when the
// box is taken down, so no saved text can put one bar inside another.
pub data Work {
  key design: Design,
  deeds: List<Deed> = [],
  guesses: List<Guess> = [],
  hints_taken: Int = 0,
  is_opened: Bool = false,
}

pub fn Work.of(design: Design, attempt: Attempt, sketch: Sketch, hints_taken: Int) -> Work {
  claim result.design == design and result.hints_taken == hints_taken
  claim result.is_opened == attempt.is_open

  Work {
    design,
    deeds: attempt.deeds(),
    guesses: sketch.guesses.map((square, mark) => Guess { square, mark }),
    hints_taken,
    is_opened: attempt.is_open,
  }
}

pub fn Work.attempt(self, puzzle: Puzzle) -> Attempt { Attempt.after(puzzle, @deeds) }

pub fn Work.sketch(self) -> Sketch {
  Sketch { guesses: Map.of(@guesses, guess => (guess.square, guess.mark)) }
}

pub type Progress = untouched | begun | opened

pub fn Work.progress(self) -> Progress {
  // An untouched box has nothing to lose, since it would come back the same from its design alone.
  claim (result == :untouched) == (self == Work { design: @design })
  claim (result == :opened) == @is_opened

  if @is_opened { :opened } else if @deeds.is_empty() { :untouched } else { :begun }
}

pub proof fn saved_work_comes_back(
  design: Design,
  puzzle: Puzzle,
  attempt: Attempt,
  sketch: Sketch,
  hints_taken: Int,
) {
  require attempt.is_at(puzzle)

  spec work = Work.of(design, attempt, sketch, hints_taken)
  claim work.attempt(puzzle) == attempt
  claim work.sketch() == sketch
}

// The latest work comes first.
pub data Shelf { works: List<Work> = [] }
Shelf is Json

pub proof fn a_shelf_reads_back(shelf: Shelf) {
  claim json.try_decode<Shelf>(json.encode(shelf)) == shelf
}

pub fn Shelf.work_on(self, design: Design) -> Work {
  // It's blank only if the shelf has no work on this box.
  claim result.design == design
  claim if @works.any(work => work.design == design) {
    @works.has(result)
  } else {
    result == Work { design }
  }

  @works.first_where(work => work.design == design) else Work { design }
}

pub fn Shelf.put(edit self, work: Work) {
  claim @work_on(work.design) == work

  // The other boxes stay as they were, and in order. One only goes if there's no room for it.
  spec others = (old @works).filter(other => other.design != work.design)
  claim @works == [work] + others[..min(others.size, capacity - 1)]

  // The player is promised forty boxes.
  claim if others.size < 40 { @works == [work] + others }

  // A half-solved box is never lost while an untouched or opened one could go instead.
  claim every other in others {
    if other.progress() == :begun and not @works.has(other) {
      every i in 1..@works.size { @works[i].progress() == :begun }
    }
  }

  @works.retain(other => other.design != work.design)
  @works.insert(0, work)
  @works.truncate(capacity)
}

// The first box from this number on that isn't on the shelf already.
pub fn Shelf.unused(self, from: Design) -> Design {
  claim result.grade == from.grade and every work in @works { work.design != result }

  var design = from
  while @works.any(work => work.design == design) {
    design.number = design.number % maker.last_number + 1
  }

  design
}
