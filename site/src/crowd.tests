test "everyone has a name of their own, and their place as an id" (number: CrowdNumber) {
  people = invent(number, largest_crowd)
  expect Set.of(people.map(person => person.name)).size == largest_crowd
  for place, person in people { expect person.id == place }
}

test "a crowd keeps its people as it grows" (number: CrowdNumber, size: CrowdSize) {
  expect invent(number, size) == invent(number, largest_crowd)[..size]
}

test "another number gives another crowd" { expect invent(1, 12) != invent(2, 12) }

test "every value of every fact turns up" {
  people = invent(1, 96) + invent(2, 96) + invent(3, 96)
  for fact in Fact.all {
    expect Set.of(people.map(person => person.value(fact))).size == fact.value_count
  }
}
