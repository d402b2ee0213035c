// What the meter should count, as the teacher's notes put it. This is for the proofs, and must not
// call detail.stet, `Person.value` or `Grouping.together`, since one slip would then change both.
import ./blur { Blur }
import ./crowd { Person }
import ./facts { Fact }

pub spec fn differing_pairs(people: [Person], fact: Fact) -> Int {
  count_pairs(people, (a, b) => differ(a, b, fact))
}

pub spec fn hidden_pairs(people: [Person], fact: Fact, blurred: Blur) -> Int {
  claim 0 <= result <= differing_pairs(people, fact)

  count_pairs(people, (a, b) => differ(a, b, fact) and seem_equal(a, b, fact, blurred))
}

spec fn truth(person: Person, fact: Fact) -> Int {
  match fact {
    :neighborhood => person.neighborhood
    :pet => person.pet
    :hobby => person.hobby
    :age => person.age
  }
}

pub spec fn differ(a: Person, b: Person, fact: Fact) -> Bool { truth(a, fact) != truth(b, fact) }

pub spec fn seem_equal(a: Person, b: Person, fact: Fact, blurred: Blur) -> Bool {
  blurred.grouping(fact).leaders[truth(a, fact)] == blurred.grouping(fact).leaders[truth(b, fact)]
}

// Each person is paired with those before them, so a pair counts once.
spec fn count_pairs(people: [Person], counts: fn(Person, Person) -> Bool) -> Int {
  last = people.last() else return 0
  earlier = people[..people.size - 1]
  count_pairs(earlier, counts) + earlier.count(other => counts(other, last))
}

pub proof fn both_sides_count_double(people: [Person], counts: fn(Person, Person) -> Bool) {
  require every a in people {
    not counts(a, a) and every b in people { counts(a, b) == counts(b, a) }
  }

  claim people.sum(a => people.count(b => counts(a, b))) == 2 * count_pairs(people, counts)

  if people.last() is some(last) {
    earlier = people[..people.size - 1]
    both_sides_count_double(earlier, counts)

    // The last person adds a column and a row to the table of pairs, and those are alike.
    prove earlier.sum(a => people.count(b => counts(a, b)))
      == earlier.sum(a => earlier.count(b => counts(a, b))) + earlier.count(a => counts(a, last))
    prove earlier.count(b => counts(last, b)) == earlier.count(a => counts(a, last))
  }
}

pub proof fn blurring_hides_no_fewer(people: [Person], fact: Fact, blurred: Blur, blurrier: Blur) {
  require blurrier.covers(blurred)
  claim hidden_pairs(people, fact, blurrier) >= hidden_pairs(people, fact, blurred)

  if people.size > 0 {
    blurring_hides_no_fewer(people[..people.size - 1], fact, blurred, blurrier)
  }
}
