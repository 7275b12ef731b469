fn master(number: maker.Number) -> Design { Design { grade: :master, number } }

test "the shelf keeps each box once, and drops the untouched one that was put there longest ago" {
  var shelf = Shelf {}
  for number in 1..=capacity { shelf.put_at_any_cost(Work { design: master(number) }) }
  shelf.put_at_any_cost(Work { design: master(1), hints_taken: 3 })
  shelf.put_at_any_cost(Work { design: master(500) })
  expect shelf.works.size == capacity
  expect shelf.work_on(master(1)).hints_taken == 3
  expect shelf.unused(master(1)) == master(2)
}

test "the search for an unused number wraps round" {
  shelf = Shelf { works: [Work { design: master(maker.last_number) }] }
  expect shelf.unused(master(maker.last_number)) == master(1)
}

// Bytes go from somewhere in a text, and these pieces take their place.
type Piece = opener | closer | quote | bracket | comma | digit | letter | accent
type Damage { at: u16, size: u8, pieces: List<Piece> }

const spellings: [Str; 8] = [`{`, `}`, `"`, `]`, `,`, `9`, `x`, `é`]

fn Damage.done_to(self, text: Str) -> Text {
  from = Int(@at) % (text.size + 1)
  junk = @pieces.map(piece => Text(spellings[Int(piece)])).join("")
  "{text[..from]}{junk}{text[min(from + @size, text.size)..]}"
}

// The shelf has all of these in order, and is known to be damaged if it has fewer than `at_least`.
fn expect_kept(text: Str, intact: [Work], at_least: Int) {
  shelf = Shelf.from_text(text) else Shelf {}
  var left = shelf.works[..]
  for work in intact {
    expect left.has(work)
    left = left[(left.find(work) else 0) + 1..]
  }

  expect shelf.works.size >= at_least or is_damaged(text)
}

test "damage to some entries loses no other, and a loss is never silent" (
  entries: List<(Work, Damage?)>,
) {
  texts = entries.map(((work, damage)) => damage?.done_to(json.encode(work)) else json.encode(work))
  intact = entries.filter(entry => entry.1 is none).map(entry => entry.0)

  // Two damaged neighbors can run together into one good entry, as in the next test.
  var at_least = texts.count(text => text != "")
  for i in 1..entries.size {
    if entries[i - 1].1 is not none and entries[i].1 is not none { at_least -= 1 }
  }

  expect_kept(`{"works":[` + texts.join(",") + `]}`, intact, at_least)
}

test "a cut that joins two entries can leave just what the page would save of one" {
  (first, second) = (Work { design: master(1) }, Work { design: master(2) })
  head = json.encode(first).cut_text(`,"hints_taken"`).0
  tail = json.encode(second).cut_text(`"guesses":[],`).1 else panic("an entry has its guesses")
  text = `{"works":[` + "{head},{tail}" + `]}`
  expect text == json.encode(Shelf { works: [first] }) and not is_damaged(text)
}

test "damage around the entries loses none" (works: List<Work>, head: Damage, tail: Damage) {
  entries = works.map(work => json.encode(work)).join(",")
  expect_kept(head.done_to(`{"works":[`) + entries + tail.done_to(`]}`), works, works.size)
}

test "a text that's cut short keeps every entry that it has in full" {
  works = [1, 2, 3].map(number => Work { design: master(maker.Number(number)), deeds: [:pull] })
  text = json.encode(Shelf { works })
  for size in 0..text.size {
    whole = works.filter(work => text[..size].contains(json.encode(work)))
    expect (Shelf.from_text(text[..size]) else Shelf {}).works == whole
    expect is_damaged(text[..size])
  }
}

test "an empty shelf isn't damaged" {
  text = each(`{"works":[]}`, `{ "works": [] }`, `{}`)
  expect Shelf.from_text(text) == Shelf {} and not is_damaged(text)
}

test "an entry is soon found, however deep the damage around it goes" {
  (work, depth) = (Work { design: master(7), deeds: [:pull] }, 200_000)
  text = `{"a":`.repeat(depth) + json.encode(work) + `}`.repeat(depth)
  expect Shelf.from_text(text) == Shelf { works: [work] }
}
