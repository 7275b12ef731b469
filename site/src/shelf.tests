fn master(number: maker.Number) -> Design { Design { grade: :master, number } }

test "the shelf keeps each box once, and drops the untouched one that was put there longest ago" {
  var shelf = Shelf {}
  for number in 1..=capacity { shelf.put(Work { design: master(number) }) }
  shelf.put(Work { design: master(1), hints_taken: 3 })
  shelf.put(Work { design: master(500) })
  expect shelf.works.size == capacity
  expect shelf.work_on(master(1)).hints_taken == 3
  expect shelf.unused(master(1)) == master(2)
}

test "the search for an unused number wraps round" {
  shelf = Shelf { works: [Work { design: master(maker.last_number) }] }
  expect shelf.unused(master(maker.last_number)) == master(1)
}
