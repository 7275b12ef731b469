// The boxes that the player has worked on, as they're saved.
import json { Json }
import ./attempt { Deed }
import ./bars { Square }
import ./lock { Mark }
import ./maker { Design }

pub const capacity = 40

pub data Guess { square: Square, mark: Mark }

// This has the player's deeds and not the bars' places. They go through the rules again when the
// box is taken down, so no saved text can put one bar inside another.
pub data Work {
  key design: Design,
  deeds: List<Deed> = [],
  guesses: List<Guess> = [],
  hints_taken: Int = 0,
  is_opened: Bool = false,
}

// The latest work comes first.
pub data Shelf { works: List<Work> = [] }
Shelf is Json

pub fn Shelf.work_on(self, design: Design) -> Work {
  @works.first_where(work => work.design == design) else Work { design }
}

pub fn Shelf.put(edit self, work: Work) {
  @works.retain(other => other.design != work.design)
  @works.insert(0, work)
  @works.truncate(capacity)
}

// The first box from this number on that isn't on the shelf already.
pub fn Shelf.unused(self, from: Design) -> Design {
  var design = from
  while @works.any(work => work.design == design) {
    design.number = design.number % maker.last_number + 1
  }

  design
}
