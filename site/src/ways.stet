// The fewest pushes from where the bars are to another pose, each of them sure.
import ./attempt { Attempt, Entry }
import ./bars { Crossing, Move, Pose, Square, all_crossings, shifted }
import ./knowledge { Knowledge }
import ./lock { Lock, Tooth }
import ./sketch { Sketch }
import ./solver { Goal, leads_to }

// Each of the pushes would be chalked as sure in its turn, and the last leaves the bars at `to`.
spec fn surely_leads(known: Knowledge, from: Pose, pushes: [Move], to: Pose) -> Bool {
  move = pushes.first() else return from == to
  known.forecast(Sketch {}, from, move) == :sure
    and shifted(from, move) is some(next)
    and surely_leads(known, next, pushes[1..], to)
}

pub spec fn is_sure_way(attempt: Attempt, pushes: [Move], to: Pose) -> Bool {
  surely_leads(Knowledge.of(attempt.start, attempt.history), attempt.pose, pushes, to)
}

pub spec fn is_in_reach(attempt: Attempt, pose: Pose) -> Bool {
  any pushes: List<Move> { is_sure_way(attempt, pushes, pose) }
}

// The worst that the lock could be: a tooth at every crossing, and wood wherever the player hasn't
// been. Just the sure pushes slide in it, so the solver can search it in place of the real one.
fn worst_lock(known: Knowledge) -> Lock {
  claim every pose: Pose { result.fits(pose) == has_been_at(known, pose) }

  Lock { teeth: all_crossings.map(crossing => worst_tooth(known, crossing)), latches: [] }
}

fn worst_tooth(known: Knowledge, crossing: Crossing) -> Tooth {
  claim every pose: Pose {
    result.has_room(pose) == known.been_to.has(crossing.square_at(pose))
  }

  var notches = [[false; 3]; 3]
  for column in 0..3 {
    for row in 0..3 {
      notches[column][row] = known.been_to.has(Square { crossing, column, row })
    }
  }

  Tooth { crossing, notches }
}

// A shortest sure way to each pose, or none for one that has no sure way.
pub fn sure_ways(attempt: Attempt, poses: [Pose]) -> List<List<Move>?> {
  claim result.size == poses.size
  claim every i, pose in poses {
    if result[i] is some(way) { is_sure_way(attempt, way, pose) }
  }

  claim every i, pose in poses {
    every other: List<Move> {
      if is_sure_way(attempt, other, pose) { result[i] is some(way) and way.size <= other.size }
    }
  }

  // Every push of a way slides in the real lock.
  claim every i, pose in poses {
    if result[i] is some(way) { leads_to(attempt.lock, attempt.pose, way, :pose(pose)) }
  }

  known = Knowledge.of(attempt.start, attempt.history)
  lock = worst_lock(known)
  proof what_is_known_is_true(attempt)
  prove every pose in poses {
    every way: List<Move> {
      surely_leads(known, attempt.pose, way, pose) == leads_to(lock, attempt.pose, way, :pose(pose))
        and if surely_leads(known, attempt.pose, way, pose) {
          leads_to(attempt.lock, attempt.pose, way, :pose(pose))
        }
    }
  } by {
    sure_is_sliding(known, attempt.lock, attempt.pose, way, pose)
  }

  solver.shortest_ways(lock, attempt.pose, poses.map(pose => Goal.pose(pose)))
}

// A walk's next push. It's none once the bars are there, or if they can't surely get there.
pub fn step_toward(attempt: Attempt, pose: Pose) -> Move? {
  claim (result is none) == (attempt.pose == pose or not is_in_reach(attempt, pose))

  // A walk never knocks, and each of its pushes begins a shortest sure way.
  claim if result is some(move) { attempt.lock.push(attempt.pose, move) is :slides(_) }
  claim if result is some(move) { sure_ways(attempt, [pose])[0]?.first() == move }

  way = try sure_ways(attempt, [pose])[0]
  prove is_sure_way(attempt, List<Move>(), pose) == (attempt.pose == pose)
  way.first()
}

// Two boxes that have felt the same so far give the same ways, however their locks differ.
pub proof fn ways_give_nothing_away(one: Attempt, other: Attempt, poses: [Pose]) {
  require identical(one.start, other.start) and identical(one.history, other.history)
  claim sure_ways(one, poses) == sure_ways(other, poses)
}

// A place that's in reach stays so, whatever the player does next. At worst they undo it first.
pub proof fn no_deed_strands_a_place(
  before: Attempt,
  after: Attempt,
  entry: Entry,
  way: [Move],
  place: Pose,
) {
  require after.start == before.start and after.history == before.history + [entry]
  require Knowledge.of(before.start, before.history) returns _
  require Knowledge.of(after.start, after.history) returns _

  spec back = if entry.outcome is :slid(move) { [move.reversed()] } else { List<Move>() }
  claim if is_sure_way(before, way, place) { is_sure_way(after, back + way, place) }

  spec known = Knowledge.of(after.start, after.history)
  what_is_known_is_true(after)
  prove has_been_at(known, before.pose)
  more_knowledge_loses_no_way(
    Knowledge.of(before.start, before.history),
    known,
    before.pose,
    way,
    place,
  )
}

// The player has been to all thirty-six of the pose's squares.
spec fn has_been_at(known: Knowledge, pose: Pose) -> Bool {
  every crossing: Crossing { known.been_to.has(crossing.square_at(pose)) }
}

spec fn is_true_of(known: Knowledge, lock: Lock) -> Bool {
  (every square in known.wood { not known.been_to.has(square) }) and every pose: Pose {
    if has_been_at(known, pose) { lock.fits(pose) }
  }
}

// A tooth has had room at every square that the player has been to, and had none at a knock.
proof fn what_is_known_is_true(attempt: Attempt) {
  require Knowledge.of(attempt.start, attempt.history) returns _

  spec known = Knowledge.of(attempt.start, attempt.history)
  claim is_true_of(known, attempt.lock)
  claim has_been_at(known, attempt.pose)

  prove every square in known.been_to {
    every tooth in attempt.lock.teeth {
      if tooth.crossing == square.crossing { tooth.notches[square.column][square.row] }
    }
  }
}

proof fn sure_is_sliding(known: Knowledge, real: Lock, from: Pose, way: [Move], to: Pose) {
  require is_true_of(known, real) and has_been_at(known, from)
  claim surely_leads(known, from, way, to) == leads_to(worst_lock(known), from, way, :pose(to))
  claim if surely_leads(known, from, way, to) { leads_to(real, from, way, :pose(to)) }

  if way.first() is some(move) and shifted(from, move) is some(next) {
    if has_been_at(known, next) { sure_is_sliding(known, real, next, way[1..], to) }
  }
}

proof fn more_knowledge_loses_no_way(
  less: Knowledge,
  more: Knowledge,
  from: Pose,
  way: [Move],
  to: Pose,
) {
  require every square in less.been_to { more.been_to.has(square) }
  require every square in more.wood { not more.been_to.has(square) }
  claim if surely_leads(less, from, way, to) { surely_leads(more, from, way, to) }

  if way.first() is some(move) and shifted(from, move) is some(next) {
    more_knowledge_loses_no_way(less, more, next, way[1..], to)
  }
}
