test "a setup reads back from its code" (given: Setup) {
  setup = Setup { ..given, visible: Fact.all.filter(fact => given.visible.has(fact)) }
  expect Setup.read(setup.code()) == setup
}

test "a damaged code is refused" {
  expect Setup.read(each("", "1-48", "0-48-3", "1-11-3", "1-97-3", "1-48-1", "1-48-9", "x-48-3"))
    is none
}

test "a fact that's repeated or unknown is ignored" {
  expect Setup.read("1-48-3-age-pet-age-shoes") == Setup { visible: [:pet, :age] }
}

test "a code is read just if its size is offered, and its crowd can fill that" {
  for people in [12, 14, 15, 19, 20, 96] {
    for goal in 0..=97 {
      is_good = [2, 3, 4, 5, 6, 7, 8, 10, 15, 20].has(goal) and goal <= people
      expect Setup.read("1-{people}-{goal}-pet")?.goal == if is_good { some(goal) } else { none }
    }
  }
}
