// The boxes that the player has worked on, as they're saved.
import json { Json }
import ./attempt { Attempt, Deed }
import ./bars { Pose, Square, Stop, bar_count }
import ./lock { Mark }
import ./maker { Design }
import ./pins { Pins }
import ./puzzle { Puzzle }
import ./sketch { Sketch }

pub const capacity = 40

pub data Guess { square: Square, mark: Mark }

// Pin I is number 1. These may be any numbers, so that a pin that makes no sense is all that's
// lost.
pub data SavedPin { number: Int, stops: List<Int> }

spec fn SavedPin.has_stops_of(self, pose: Pose) -> Bool {
  @stops.size == bar_count and every bar in 0..bar_count { @stops[bar] == pose[bar] }
}

fn SavedPin.pose(self) -> Pose? {
  claim every pose: Pose { (result == pose) == @has_stops_of(pose) }

  if @stops.size != bar_count { return none }
  var pose: Pose = [0; 12]
  for bar, stop in @stops { pose[bar] = try Stop.of(stop) }
  pose
}

// This has the player's deeds and not the bars' stops. They go through the rules again when the
// box is taken down, so no saved text can put one bar inside another.
pub data Work {
  key design: Design,
  deeds: List<Deed> = [],
  guesses: List<Guess> = [],
  hints_taken: Int = 0,
  is_opened: Bool = false,
  pins: List<SavedPin> = [],
}

pub fn Work.of(
  design: Design,
  attempt: Attempt,
  sketch: Sketch,
  hints_taken: Int,
  pinned: Pins,
) -> Work {
  claim result.design == design and result.hints_taken == hints_taken
  claim result.is_opened == attempt.is_open

  Work {
    design,
    deeds: attempt.deeds(),
    guesses: sketch.guesses.map((square, mark) => Guess { square, mark }),
    hints_taken,
    is_opened: attempt.is_open,
    pins: saved_pins(pinned),
  }
}

fn saved_pins(pinned: Pins) -> List<SavedPin> {
  claim every it in result {
    1 <= it.number <= 5 and pinned.poses[it.number - 1] is some(pose) and it.has_stops_of(pose)
  }

  claim every pin, kept in pinned.poses { kept is none or result.any(it => it.number == pin + 1) }

  var saved = List<SavedPin>()
  for pin, kept in pinned.poses {
    if kept is some(pose) {
      saved.push(SavedPin { number: pin + 1, stops: pose.map(stop => Int(stop)) })
    }
  }

  saved
}

pub fn Work.attempt(self, puzzle: Puzzle) -> Attempt { Attempt.after(puzzle, @deeds) }

pub fn Work.sketch(self) -> Sketch {
  Sketch { guesses: Map.of(@guesses, guess => (guess.square, guess.mark)) }
}

pub fn Work.pinned(self) -> Pins {
  claim every pin, kept in result.poses {
    kept == @pins.first_where(saved => saved.number == pin + 1)?.pose()
  }

  var pinned = Pins {}
  for pin in 0..pins.most {
    pinned.poses[pin] = @pins.first_where(saved => saved.number == pin + 1)?.pose()
  }

  pinned
}

// A full shelf gives up its boxes in this order.
pub type Progress = untouched | opened | begun

pub fn Work.progress(self) -> Progress {
  // An untouched box has nothing to lose, since it would come back the same from its design alone.
  claim (result == :untouched) == (self == Work { design: @design })
  claim (result == :opened) == @is_opened

  if @is_opened { return :opened }
  is_blank = @deeds.is_empty() and @guesses.is_empty() and @pins.is_empty()
  if is_blank and @hints_taken == 0 { :untouched } else { :begun }
}

pub proof fn saved_work_comes_back(
  design: Design,
  puzzle: Puzzle,
  attempt: Attempt,
  sketch: Sketch,
  hints_taken: Int,
  pinned: Pins,
) {
  require attempt.is_at(puzzle)

  spec work = Work.of(design, attempt, sketch, hints_taken, pinned)
  claim work.attempt(puzzle) == attempt
  claim work.sketch() == sketch
  claim work.pinned() == pinned
}

// The latest work comes first.
pub data Shelf { works: List<Work> = [] }
Shelf is Json
Work is Json

// Damage to the name "works" leaves good JSON, which would pass for an empty shelf.
fn read_whole(text: Str) -> Shelf? {
  shelf = try json.try_decode<Shelf>(text)
  if shelf.works.is_empty() and not salvage(text).is_empty() { none } else { shelf }
}

// An entry's braces go four deep. Trying objects of any depth could take minutes on a long text.
const deepest_tried = 8

// Every entry that can still be read, in order. An entry's own braces pair up whatever has happened
// around it, so this finds it even in a text that's no longer JSON.
fn salvage(text: Str) -> List<Work> {
  var works = List<Work>(), openings = List<Int>()
  for at, byte in text.bytes {
    if byte == '{' { openings.push(at) }
    if openings.size > deepest_tried { openings.remove(0) }
    if byte == '}' and openings.pop() is some(from) {
      if json.try_decode<Work>(text[from..at + 1]) is some(work) { works.push(work) }
    }
  }

  works
}

// It's none if nothing can be read.
pub fn Shelf.from_text(text: Str) -> Shelf? {
  // A saved shelf that has work on it is read just as it was written.
  claim if json.try_decode<Shelf>(text) is some(whole) and not whole.works.is_empty() {
    result == whole
  }

  if read_whole(text) is some(shelf) { return shelf }
  works = salvage(text)
  if works.is_empty() { none } else { Shelf { works } }
}

pub fn is_damaged(text: Str) -> Bool {
  claim match json.try_decode<Shelf>(text) {
    some(whole) => whole.works.is_empty() or not result
    none => result
  }

  read_whole(text) is none
}

pub proof fn a_shelf_reads_back(shelf: Shelf) {
  claim json.try_decode<Shelf>(json.encode(shelf)) == shelf
}

pub fn Shelf.work_on(self, design: Design) -> Work {
  // It's blank only if the shelf has no work on this box.
  claim result.design == design
  claim if @works.any(work => work.design == design) {
    @works.has(result)
  } else {
    result == Work { design }
  }

  @works.first_where(work => work.design == design) else Work { design }
}

// The index of the box that would go to make room for a new one, if the shelf is full.
pub fn Shelf.next_to_go(self) -> Int? {
  // It has the least to lose, and of those that have as little, it was touched longest ago.
  claim (result is none) == (@works.size < 40)
  claim if result is some(at) {
    0 <= at < @works.size and every i, other in @works {
      Int(@works[at].progress()) < Int(other.progress())
        or (@works[at].progress() == other.progress() and at >= i)
    }
  }

  if @works.size < capacity { return none }
  @works.find_last_where(work => work.progress() == :untouched)
    else @works.find_last_where(work => work.progress() == :opened)
    else (@works.size - 1)
}

// Puts this work first. On a full shelf, a new box costs whichever one is next to go.
pub fn Shelf.put_at_any_cost(edit self, work: Work) {
  claim @works.first() == work and @work_on(work.design) == work

  // The player is promised forty boxes. The others stay as they were, and in order.
  spec others = (old @works).filter(other => other.design != work.design)
  claim if others.size < 40 { @works == [work] + others }
  claim if others.size == 40 and (Shelf { works: others }).next_to_go() is some(at) {
    @works == [work] + others[..at] + others[at + 1..]
  }

  // A shelf that was written by hand may start with more.
  claim @works.size == min(others.size + 1, 40)
  claim every i in 1..@works.size { others.has(@works[i]) }

  // A half-solved box is never lost while an untouched or opened one could go instead.
  claim every other in others {
    if other.progress() == :begun and not @works.has(other) {
      every i in 1..@works.size { @works[i].progress() == :begun }
    }
  }

  @works.retain(other => other.design != work.design)
  while @next_to_go() is some(at) { @works.remove(at) }
  @works.insert(0, work)
}

// Puts this work first, unless it's an untouched box that would cost a half-solved one.
pub fn Shelf.put_if_worth_the_cost(edit self, work: Work) {
  // A box that hasn't been played never costs a half-solved one.
  claim if work.progress() == :untouched and (old @works).size <= 40 {
    every other in old @works {
      other.design == work.design or other.progress() != :begun or @works.has(other)
    }
  }

  // It stays off only if it's untouched and new to a full shelf of begun boxes.
  claim if work.progress() == :untouched
      and (old @works).size >= 40
      and every other in old @works { other.design != work.design and other.progress() == :begun } {
    self == old self
  } else {
    Shelf.put_at_any_cost(work: work) called and @works.first() == work
  }

  is_new = not @works.any(other => other.design == work.design)
  would_cost_a_game = is_new and @next_to_go() is some(at) and @works[at].progress() == :begun
  if not (would_cost_a_game and work.progress() == :untouched) { @put_at_any_cost(work) }
}

// The first box from this number on that isn't on the shelf already.
pub fn Shelf.unused(self, from: Design) -> Design {
  claim result.grade == from.grade and every work in @works { work.design != result }

  var design = from
  while @works.any(work => work.design == design) {
    design.number = design.number % maker.last_number + 1
  }

  design
}
