import ./samples { dog_at }

const home = Address { street: :beagle, number: 5 }

fn perfect_visit(address: Address) -> Visit {
  var visit = Visit(address)
  hidden = address.lay_out()
  visit.redraw(Sketch { rings: hidden.dogs, stops: hidden.safe_route[1..] })
  visit.set_off()
  visit
}

test "a visit is resumed just as it was saved" (
  address: Address,
  lines: List<Line>,
  is_over: Bool,
) {
  var visit = Visit(address), book = Logbook {}
  for line in lines { visit.roll(line) }
  visit.redraw(perfect_visit(address).sketch)
  if is_over { visit.set_off() }
  book.write(visit)
  expect json.decode<Logbook>(json.encode(book)).resume(address) == visit
}

test "a street's best outlasts worse visits, and the entry that earned it" {
  var book = Logbook {}
  book.write(perfect_visit(home))
  expect book.has_visited(home) and book.unfinished_on(:beagle) is none
  for number in 100..150 { book.write(Visit(Address { street: :beagle, number })) }
  expect book.entries.size == 50 and not book.has_visited(home)
  expect book.best_on(:beagle) == 4 and book.best_on(:puppy) == 0
  expect book.unfinished_on(:beagle) == Address { street: :beagle, number: 149 }
}

test "a sketch with too many rings isn't resumed" {
  sketch = Sketch { rings: List.filled(9, dog_at(100, 100, 50)) }
  book = Logbook { entries: [Entry { address: home, lines: [], sketch, has_set_off: true }] }
  expect book.resume(home) == Visit(home)
}
