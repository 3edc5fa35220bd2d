import ./street { Street, last_house }

// How many of the generators in `others` come, within this many numbers, to where one of `these`
// begins. From there on, the two would be the same.
fn count_meetings(these: [Rng], others: [Rng], numbers: Int) -> Int {
  starts = Set.of(these.map(rng => first_numbers(rng, 1)[0]))
  others.count(rng => first_numbers(rng, numbers).any(number => starts.has(number)))
}

fn first_numbers(take rng: Rng, count: Size) -> List<u64> { List.filled_by(count, _ => rng.next()) }

test "the hunches share no random numbers with any yard, after any number of rolls" {
  set_time_limit(120s)
  yards = Street.all.flat_map(street => {
    List.filled_by(last_house, index => for_yard(Address { street, number: index + 1 }))
  })

  most_rolls = Street.all.map(street => street.most_rolls()).max() else panic("there are streets")
  hunches = List.filled_by(most_rolls + 1, rolls => for_hunches(rolls))
  expect count_meetings(yards, hunches, 50_000) == 0
  expect count_meetings(hunches, yards, 2000) == 0
}
