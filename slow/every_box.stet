// Makes every box that a link can name. Each has to be up to its grade, and the same as it was.
import parallel
import /site/src/inspection { blueprint, fingerprint, is_up_to_grade }
import /site/src/maker { Design, Grade, last_number }

table known_fingerprint(grade: Grade) -> Str {
  :apprentice => "cbb335c2bc1bd4a3"
  :journeyman => "ea6b039527f666bf"
  :master     => "5b536205c3454ede"
}

fn passes(grade: Grade) -> Bool {
  boxes = parallel.filled_by(last_number, i => {
    puzzle = maker.build(Design { grade, number: i + 1 })
    (is_up_to_grade(puzzle, grade), blueprint(puzzle))
  })

  if boxes.find_where(box => not box.0) is some(i) {
    Console.print("{grade.title} box No. {i + 1} isn't up to its grade.")
    return false
  }

  found = fingerprint(boxes.map(box => box.1))
  if found != known_fingerprint(grade) {
    Console.print("Some {grade.name} boxes have changed. Their fingerprint is now {found}.")
    return false
  }

  Console.print("All {boxes.size} {grade.name} boxes are up to their grade, and unchanged.")
  true
}

fn main() -> u8 {
  if Grade.all.count(passes) == Grade.all.size { 0 } else { 1 }
}
