fn check_box(design: Design) {
  puzzle = build(design)
  expect puzzle.lock.holder(puzzle.start()) is not none
  expect puzzle.opening().size == design.grade.steps
  expect solver.shortest_way(puzzle.lock, puzzle.start())?.size == design.grade.steps
  expect Set.of(puzzle.lock.teeth.map(tooth => tooth.crossing)).size == design.grade.teeth
  expect puzzle.lock.latches.size == design.grade.latches
}

test "a box starts locked, and is as hard as its grade says" {
  set_time_limit(120s)
  check_box(Design { grade: each(Grade.all), number: each(1, 2, 3, 500, last_number) })
}

test "a design always gives the same box, and the next number gives another" {
  first = Design { grade: :apprentice, number: 1 }
  expect build(first).lock == build(first).lock
  expect build(first).lock != build(Design { ..first, number: 2 }).lock
}

test "a design's code reads back" (design: Design) {
  expect Design.from_code(design.code()) == design
}

test "a damaged code is refused" {
  expect Design.from_code(each("", "master", "master-0", "master-100000", "oak-1")) is none
}
