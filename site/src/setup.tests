import ./examples { in_order }

test "a setup reads back from its code" (given: Setup) {
  setup = in_order(given)
  expect Setup.read(setup.code()) == setup
}

test "a damaged code is refused" {
  expect Setup.read(each("", "1-48", "0-48-3", "1-11-3", "1-97-3", "1-48-1", "1-48-9", "x-48-3"))
    is none
}

test "facts may be repeated or come in any order, and any mark may follow them" (
  given: Setup,
  after: Text,
) {
  setup = in_order(given)
  for mark in " !\"#$%&'()*+,./:;<=>?@[\\]^_`\{|}~é–。".chars {
    expect Setup.read("{given.code()}{mark}{after}") == setup
  }
}

test "a part that isn't a fact's name makes a code damaged" {
  expect Setup.read("1-48-3-age-pet-age") == Setup { visible: [:pet, :age] }
  expect Setup.read("1-48-3-age-{each("pet-age-shoes", "", "-pet", "Pet", "pet2", "3", "ag.e")}")
    is none
}

test "a code is read just if its size is offered, and its crowd can fill that" {
  for people in [12, 14, 15, 19, 20, 96] {
    for goal in 0..=97 {
      is_good = [2, 3, 4, 5, 6, 7, 8, 10, 15, 20].has(goal) and goal <= people
      expect Setup.read("1-{people}-{goal}-pet")?.goal == if is_good { some(goal) } else { none }
    }
  }
}
