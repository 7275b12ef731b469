fn check_box(design: Design) {
  puzzle = build(design)
  expect puzzle.lock.holder(puzzle.start()) is not none
  expect puzzle.opening().size == design.grade.steps
  expect solver.shortest_way(puzzle.lock, puzzle.start())?.size == design.grade.steps
  expect Set.of(puzzle.lock.teeth.map(tooth => tooth.crossing)).size == design.grade.teeth
  expect puzzle.lock.latches.size == design.grade.latches
}

test "a box starts locked, and is as hard as its grade says" {
  set_time_limit(120s)
  check_box(Design { grade: each(Grade.all), number: each(1, 2, 3, 500, last_number) })
}

test "a design always gives the same box, and the next number gives another" {
  first = Design { grade: :apprentice, number: 1 }
  expect build(first).lock == build(first).lock
  expect build(first).lock != build(Design { ..first, number: 2 }).lock
}

test "a design's code reads back" (design: Design) {
  expect Design.from_code(design.code()) == design
}

test "a damaged code is refused" {
  expect Design.from_code(each("", "master", "master-0", "master-100000", "oak-1")) is none
}

// Links and saved games name only a design, so they rely on the maker never changing its mind.
test "the first box of each grade is the one that it has always been" {
  openings = Grade.all.map(grade => build(Design { grade, number: 1 }).opening())
  expect openings.map(moves => moves.map(move => Text(bars.name(move.bar))).join("")) == [
    "612E1C33FF",
    "AF1B33D6D242C16C4EBE",
    "46EE525233DDF13AF3ABCE61E45B52426C",
  ]
}
