import random
import ./bars { all_moves }
import ./maker { Design, Grade }

// Every pose that sure pushes reach, and how many it takes. It goes by the chalk, with no solver.
fn plain_distances(attempt: Attempt) -> Map<Pose, Int> {
  known = Knowledge.of(attempt.start, attempt.history)
  var distances = Map.of([attempt.pose], pose => (pose, 0))
  var ring: List<Pose> = [attempt.pose], distance = 0
  while not ring.is_empty() {
    var outer = List<Pose>()
    distance += 1
    for pose in ring {
      for move in all_moves {
        if known.forecast(Sketch {}, pose, move) != :sure { continue }
        next = shifted(pose, move) else panic("a sure push has a stop")
        if distances.has(next) { continue }
        distances[next] = distance
        outer.push(next)
      }
    }

    ring = outer
  }

  distances
}

test "after a random game, each distance is the plain one, and a walk takes just that many slides" {
  set_time_limit(120s)
  design = Design { grade: each(Grade.all), number: each(1, 2) }
  var rng = random.stream(design.number, Int(design.grade)), attempt = Attempt(maker.build(design))
  for _ in 0..300 { _ = attempt.act(:push(all_moves[rng.below(all_moves.size)])) }

  // The poses one push from a sure one include some that only the real lock allows.
  distances = plain_distances(attempt)
  poses = distances.keys().flat_map(pose => all_moves.filter_map(move => shifted(pose, move)))
  expect sure_ways(attempt, poses).map(way => way?.size) == poses.map(pose => distances.get(pose))

  for pose in [attempt.start] + rng.sample(distances.keys(), 3) {
    var walked = copy attempt
    while step_toward(walked, pose) is some(move) { expect walked.act(:push(move)) == :slid(move) }
    expect walked.pose == pose and walked.steps() - attempt.steps() == distances.get(pose)
  }
}
