// One person's try at one box: where the bars are now, and everything that has happened to them.
import ./bars { Bar, Crossing, Move, Pose, Square, shifted }
import ./lock { Lock, Mark, blocks }
import ./puzzle { Puzzle, opens }

// What the player does.
pub type Deed = push(Move) | pull

// How the box answers.
pub type Outcome =
  | slid(move: Move)
  | knocked(move: Move, blocker: Bar, square: Square)
  | at_end(move: Move)
  | held(holder: Bar)
  | opened

pub fn Outcome.deed(self) -> Deed {
  match self {
    :slid(move) | :knocked(move, _, _) | :at_end(move) => :push(move)
    :held(_) | :opened => :pull
  }
}

pub fn Outcome.trembler(self) -> Bar? {
  match self {
    :knocked(_, bar, _) | :held(bar) => bar
    else => none
  }
}

// The square where a tooth met wood.
pub fn Outcome.knock(self) -> Square? {
  :knocked(_, _, square) = self else return none
  square
}

// An outcome, and where it left the bars.
pub data Entry { outcome: Outcome, pose: Pose }

pub type Attempt {
  pub readonly lock: Lock,
  pub readonly start: Pose,
  pub readonly pose: Pose,
  pub readonly is_open: Bool = false,
  pub readonly history: List<Entry> = [],
}
  // No bar is inside another, now or anywhere in the history.
  claim @lock.fits(@start) and @lock.fits(@pose)
  claim every entry in @history { @lock.fits(entry.pose) }
  claim if @is_open { @lock.is_free(@pose) }
  claim every entry in @history {
    if entry.outcome is :knocked(_, _, square) { @lock.mark_at(square) == :wood }
  }
  // The history is a true account with no gaps, from the start to where the bars are now.
  claim every i, entry in @history { is_true_entry(@lock, pose_after(@start, @history, i), entry) }
  claim @pose == pose_after(@start, @history, @history.size)
  // The drawer opens at the end of it, or not at all.
  claim @is_open == (@history.last()?.outcome == :opened)
  claim every i in 1..@history.size { @history[i - 1].outcome != :opened }
  // Doing its deeds again would give the same entries, and merge none. Saved games rely on this.
  claim every i, entry in @history {
    entry == answer(@lock, pose_after(@start, @history, i), entry.outcome.deed())
  }
  claim every i in 1..@history.size { @history[i - 1] != @history[i] }

// Where the bars were after this many entries.
pub spec fn pose_after(start: Pose, history: [Entry], count: Int) -> Pose {
  if count <= 0 { start } else { history[count - 1].pose }
}

pub fn Attempt.new(puzzle: Puzzle) -> Attempt {
  claim result.lock == puzzle.lock and result.pose == puzzle.start() and not result.is_open
  claim result.history.is_empty()

  Attempt { lock: puzzle.lock, start: puzzle.start(), pose: puzzle.start() }
}

// The bar stands in the way of the deed, with a tooth, its wood or its latch.
pub spec fn is_true_blocker(lock: Lock, pose: Pose, deed: Deed, bar: Bar) -> Bool {
  match deed {
    :push(move) => any square: Square { blocks(lock, pose, move, bar, square) }
    :pull => any latch in lock.latches { latch.bar == bar and not latch.is_released(pose) }
  }
}

// The entry tells the truth about a deed that was done with the bars at `from`.
pub spec fn is_true_entry(lock: Lock, from: Pose, entry: Entry) -> Bool {
  match entry.outcome {
    :slid(move) => shifted(from, move) == entry.pose and lock.fits(entry.pose)
    :knocked(move, bar, square) => entry.pose == from and blocks(lock, from, move, bar, square)
    :at_end(move) => entry.pose == from and from[move.bar] == 1 + move.way.sign
    :held(bar) => entry.pose == from and is_true_blocker(lock, from, :pull, bar)
    :opened => entry.pose == from and lock.is_free(from)
  }
}

spec fn is_leaning(history: [Entry], outcome: Outcome) -> Bool {
  outcome is not :slid(_) and history.last()?.outcome == outcome
}

// Returns none once the drawer is open, since the attempt is over.
pub fn Attempt.act(edit self, deed: Deed) -> Outcome? {
  claim (result is none) == old @is_open

  // The answer is to this very deed, and it's true.
  claim if result is some(outcome) {
    outcome.deed() == deed and is_true_entry(@lock, old @pose, Entry { outcome, pose: @pose })
  }

  // The bar that trembles is a true blocker, and one does tremble whenever there's a blocker.
  claim if result is some(outcome) and outcome.trembler() is some(bar) {
    is_true_blocker(@lock, old @pose, deed, bar)
  }

  claim if result is some(outcome) and outcome.trembler() is none {
    every bar: Bar { not is_true_blocker(@lock, old @pose, deed, bar) }
  }

  // Whatever the lock allows does happen, and nothing else.
  claim identical(@lock, old @lock)
  claim @is_open == (old @is_open or (deed == :pull and @lock.is_free(@pose)))
  claim if not old @is_open and deed is :push(move) and @lock.push(old @pose, move) is :slides(to) {
    @pose == to and result == :slid(move)
  } else {
    @pose == old @pose
  }

  // The history gains this deed, unless it repeats the refusal just before. It never loses one.
  claim @start == old @start
  claim if result is some(outcome) and not is_leaning(old @history, outcome) {
    @history == old @history + [Entry { outcome, pose: @pose }]
  } else {
    @history == old @history
  }

  if @is_open { return none }
  entry = answer(@lock, @pose, deed)
  @pose = entry.pose
  @is_open = entry.outcome == :opened

  // Leaning on a bar that's stuck counts as one knock, however long it lasts.
  if @history.last() != entry { @history.push(entry) }
  entry.outcome
}

fn answer(lock: Lock, pose: Pose, deed: Deed) -> Entry {
  :push(move) = deed else {
    bar = lock.holder(pose) else return Entry { outcome: :opened, pose }
    return Entry { outcome: :held(bar), pose }
  }

  match lock.push(pose, move) {
    :slides(next) => Entry { outcome: :slid(move), pose: next }
    :knocks(bar, square) => Entry { outcome: :knocked(move, bar, square), pose }
    :at_end => Entry { outcome: :at_end(move), pose }
  }
}

pub fn Attempt.deeds(self) -> List<Deed> { @history.map(entry => entry.outcome.deed()) }

pub spec fn Attempt.is_at(self, puzzle: Puzzle) -> Bool {
  @lock == puzzle.lock and @start == puzzle.start()
}

pub fn Attempt.after(puzzle: Puzzle, deeds: [Deed]) -> Attempt {
  claim result.is_at(puzzle)

  // An attempt's deeds bring back all of it.
  claim every saved: Attempt {
    if saved.is_at(puzzle) and saved.deeds() == deeds { result == saved }
  }

  var attempt = Attempt(puzzle)
  for at, deed in deeds {
    invariant every saved: Attempt {
      if saved.is_at(puzzle) and saved.deeds() == deeds { attempt.history == saved.history[..at] }
    }

    _ = attempt.act(deed)
  }

  attempt
}

// The attempt that the maker would have made.
pub fn Attempt.by_the_maker(puzzle: Puzzle) -> Attempt {
  claim result.is_at(puzzle) and result.is_open

  var attempt = Attempt(puzzle)
  way = puzzle.opening()
  for i, move in way {
    invariant not attempt.is_open and opens(puzzle.lock, attempt.pose, way[i..])

    _ = attempt.act(:push(move))
  }

  _ = attempt.act(:pull)
  attempt
}

// Every step of a history, reversed, from the latest to the earliest.
pub spec fn undoing(history: [Entry]) -> [Move] {
  entry = history.last() else return []
  earlier = undoing(history[..history.size - 1])
  if entry.outcome is :slid(move) { [move.reversed()] + earlier } else { earlier }
}

// The worst that could happen to a player is a box that they've jammed for good. But whatever they
// have done, they can undo it and go in by the maker's way, so a hint always has a way to find.
pub proof fn no_attempt_jams_the_box(puzzle: Puzzle, attempt: Attempt, count: Size) {
  require attempt.is_at(puzzle) and count <= attempt.history.size

  spec pose = pose_after(attempt.start, attempt.history, count)
  claim opens(attempt.lock, pose, undoing(attempt.history[..count]) + puzzle.opening())

  if count > 0 { no_attempt_jams_the_box(puzzle, attempt, count - 1) }
}

pub fn Attempt.steps(self) -> Int { @history.count(entry => entry.outcome is :slid(_)) }

pub fn Attempt.knocks(self) -> Int {
  @history.count(entry => entry.outcome.trembler() is not none)
}

pub fn Attempt.last_knock(self) -> Square? {
  @history.last_where(entry => entry.outcome.knock() is not none)?.outcome.knock()
}

// The poses that the bars have come by, the latest last, without those that they've backed out of.
spec fn trail(start: Pose, history: [Entry]) -> [Pose] {
  claim result.size > 0 and result[0] == start

  entry = history.last() else return [start]
  earlier = trail(start, history[..history.size - 1])
  if entry.outcome is not :slid(_) { return earlier }
  is_backing_out = earlier.size > 1 and earlier[earlier.size - 2] == entry.pose
  if is_backing_out { earlier[..earlier.size - 1] } else { earlier + [entry.pose] }
}

// The move that takes back the latest step that hasn't been taken back already.
pub fn Attempt.step_back(self) -> Move? {
  // It always slides, to the pose before this one on the trail. It only runs out at the start.
  spec poses = trail(@start, @history)
  claim match result {
    some(move) => poses.size > 1 and @lock.push(@pose, move) == :slides(poses[poses.size - 2])
    none => poses.size == 1 and @pose == @start
  }

  var way_back = List<Move>()
  for at, entry in @history {
    spec so_far = trail(@start, @history[..at])

    invariant so_far.size == way_back.size + 1
    invariant so_far[way_back.size] == pose_after(@start, @history, at)
    invariant every pose in so_far { @lock.fits(pose) }
    invariant every i, back in way_back { shifted(so_far[i + 1], back) == so_far[i] }

    :slid(move) = entry.outcome else continue
    if way_back.last() == move { _ = way_back.pop() } else { way_back.push(move.reversed()) }
  }

  way_back.pop()
}

spec fn is_true_of(lock: Lock, marks: Map<Square, Mark>) -> Bool {
  every square, mark in marks { lock.mark_at(square) == mark }
}

// What the attempt has shown for certain. A knock shows a square of wood, and that its crossing has
// a tooth. Wherever that tooth has stood, before or since, has to be a notch.
pub fn Attempt.felt(self) -> Map<Square, Mark> {
  claim is_true_of(@lock, result)

  var felt = Map<Square, Mark>(), toothed = Set<Crossing>()
  for entry in @history {
    invariant is_true_of(@lock, felt)
    invariant every crossing in toothed {
      any tooth in @lock.teeth { tooth.crossing == crossing }
    }

    :knocked(_, _, square) = entry.outcome else continue
    felt[square] = :wood
    toothed.add(square.crossing)
  }

  for crossing in toothed {
    invariant is_true_of(@lock, felt)

    felt[crossing.square_at(@start)] = :notch
    for entry in @history {
      invariant is_true_of(@lock, felt)

      felt[crossing.square_at(entry.pose)] = :notch
    }
  }

  felt
}
