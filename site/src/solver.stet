// Finds the fewest moves that free the drawer, by searching breadth first.
import ./bars { Move, Pose, all_moves }
import ./lock { Lock }

// A pose that the search has reached, by a move from an earlier visit. The first has no such move.
type Visit { pose: Pose, reached_by: (Int, Move)? }

// A number is much quicker to look up than twelve stops.
fn number_of(pose: Pose) -> Int {
  var number = 0
  for stop in pose { number = number * 3 + stop }
  number
}

fn way_to(visits: [Visit], last: Int) -> List<Move> {
  var moves = List<Move>(), at = last
  while visits[at].reached_by is some((earlier, move)) {
    moves.push(move)
    at = earlier
  }

  moves.reversed()
}

pub fn shortest_way(lock: Lock, start: Pose) -> List<Move>? {
  var visits: List<Visit> = [Visit { pose: start, reached_by: none }]
  var seen = Set.of([number_of(start)]), at = 0
  while at < visits.size {
    pose = visits[at].pose
    if lock.is_free(pose) { return way_to(visits, at) }
    for move in all_moves {
      :slides(next) = lock.push(pose, move) else continue
      if seen.add(number_of(next)) { visits.push(Visit { pose: next, reached_by: (at, move) }) }
    }

    at += 1
  }

  none
}
