// The fewest pushes from where the bars are to another pose, each of them sure.
import ./attempt { Attempt }
import ./bars { Crossing, Move, Pose, Square, all_crossings, shifted }
import ./knowledge { Knowledge }
import ./lock { Lock, Tooth }
import ./sketch { Sketch }
import ./solver { Goal }

// Each of the pushes would be chalked as sure in its turn, and the last leaves the bars at `to`.
spec fn surely_leads(known: Knowledge, from: Pose, pushes: [Move], to: Pose) -> Bool {
  move = pushes.first() else return from == to
  known.forecast(Sketch {}, from, move) == :sure
    and shifted(from, move) is some(next)
    and surely_leads(known, next, pushes[1..], to)
}

pub spec fn is_sure_way(attempt: Attempt, pushes: [Move], to: Pose) -> Bool {
  surely_leads(Knowledge.of(attempt.start, attempt.history), attempt.pose, pushes, to)
}

pub spec fn is_in_reach(attempt: Attempt, pose: Pose) -> Bool {
  any pushes: List<Move> { is_sure_way(attempt, pushes, pose) }
}

// The worst that the lock could be: a tooth at every crossing, and wood wherever the player hasn't
// been. Just the sure pushes slide in it, so the solver can search it in place of the real one.
fn worst_lock(known: Knowledge) -> Lock {
  Lock { teeth: all_crossings.map(crossing => worst_tooth(known, crossing)), latches: [] }
}

fn worst_tooth(known: Knowledge, crossing: Crossing) -> Tooth {
  var notches = [[false; 3]; 3]
  for column in 0..3 {
    for row in 0..3 {
      notches[column][row] = known.been_to.has(Square { crossing, column, row })
    }
  }

  Tooth { crossing, notches }
}

// A shortest sure way to each pose, or none for one that has no sure way.
pub fn sure_ways(attempt: Attempt, poses: [Pose]) -> List<List<Move>?> {
  lock = worst_lock(Knowledge.of(attempt.start, attempt.history))
  solver.shortest_ways(lock, attempt.pose, poses.map(pose => Goal.pose(pose)))
}

// A walk's next push. It's none once the bars are there, or if they can't surely get there.
pub fn step_toward(attempt: Attempt, pose: Pose) -> Move? {
  way = try sure_ways(attempt, [pose])[0]
  way.first()
}
