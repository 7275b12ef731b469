import ./inspection { blueprint, fingerprint, is_up_to_grade }

test "a box starts locked, and is as hard as its grade says" {
  set_time_limit(120s)
  grade = each(Grade.all)
  puzzle = build(Design { grade, number: each(1, 2, 3, 500, last_number) })
  expect is_up_to_grade(puzzle, grade)

  // That doesn't look for a shortcut, or for a second latch on one bar.
  expect solver.shortest_way(puzzle.lock, puzzle.start())?.size == grade.steps
  expect puzzle.lock.latches.size == grade.latches
}

test "a design always gives the same box, and the next number gives another" {
  first = Design { grade: :apprentice, number: 1 }
  expect build(first).lock == build(first).lock
  expect build(first).lock != build(Design { ..first, number: 2 }).lock
}

test "a design's code reads back" (design: Design) {
  expect Design.from_code(design.code()) == design
}

test "a damaged code is refused" {
  expect Design.from_code(each("", "master", "master-0", "master-100000", "oak-1")) is none
}

// Links and saved games name only a design, so they rely on the maker never changing its mind.
test "the first box of each grade is the one that it has always been" {
  openings = Grade.all.map(grade => build(Design { grade, number: 1 }).opening())
  expect openings.map(moves => moves.map(move => Text(bars.name(move.bar))).join("")) == [
    "612E1C33FF",
    "AF1B33D6D242C16C4EBE",
    "46EE525233DDF13AF3ABCE61E45B52426C",
  ]
}

test "those three keep their stops, latches, directions, teeth and notches" {
  expect blueprint(build(Design { grade: :apprentice, number: 1 })) == """
    stops 221012210221
    latches F←
    way 6↓ 1↑ 2↑ E→ 1↑ C→ 3↓ 3↓ F← F←
    E3 ##./##./#..  F3 .../##./##.  C3 ##./##./#..  E6 #../#.#/###  D6 .##/.##/###
    C1 #.#/#.#/#..  D5 .##/###/###  D4 .##/###/###  B6 ##./##./###  A5 ##./###/###
    E2 ###/#.#/#..
    """

  expect blueprint(build(Design { grade: :journeyman, number: 1 })) == """
    stops 100201202022
    latches E→ B→
    way A← F→ 1↑ B→ 3↑ 3↑ D← 6↑ D← 2↓ 4↓ 2↓ C→ 1↑ 6↑ C→ 4↑ E→ B→ E→
    D3 ##./##./...  D2 .##/.##/...  A2 .##/.##/..#  F2 ##./##./#..  D4 ###/.##/...
    C4 ###/.../.#.  B4 ###/#.#/...  C1 .##/..#/#..  E1 .##/.##/...  D5 .../###/###
    B6 ..#/#.#/#..  A3 ..#/.##/.##  B2 #../#.#/..#  B1 .##/..#/#..
    """

  expect blueprint(build(Design { grade: :master, number: 1 })) == """
    stops 020202202101
    latches C→ A→ B←
    way 4↑ 6↑ E→ E→ 5↓ 2↓ 5↓ 2↓ 3↑ 3↑ D← D← F← 1↑ 3↓ A→ F← 3↓ A→ B←
    way C→ E← 6↓ 1↓ E← 4↓ 5↑ B← 5↑ 2↑ 4↓ 2↑ 6↓ C→
    B2 .../.#./.#.  C2 ..#/..#/...  C6 #../..#/..#  F6 .##/.#./...  F3 .#./.../#..
    C5 ..#/..#/...  D5 .../.#./.#.  C4 #../..#/..#  B1 .../#../###  A1 .#./.../###
    E4 .##/.##/...  D3 .#./.#./...  A5 .../.#./.#.  F1 .../..#/###  D6 .##/.#./...
    F5 .../.#./.#.  E5 .../.#./...  E3 .../##./##.  E6 .##/..#/...  F2 .../.#./.#.
    """
}

// slow/every_box.sh does the same for all of the designs.
test "a hundred boxes of each grade are up to it, and are the ones that they have always been" {
  set_time_limit(120s)
  grade = each(Grade.all)
  puzzles = List.filled_by(100, i => build(Design { grade, number: last_number - 1009 * i }))
  for puzzle in puzzles { expect is_up_to_grade(puzzle, grade) }
  expect fingerprint(puzzles.map(blueprint)) == match grade {
    :apprentice => "9017802677eefe94"
    :journeyman => "dc55db39fe09f5e5"
    :master => "8a2a7d1c16cae85f"
  }
}
