import ./crowd { CrowdNumber }
import ./examples { Change, blur_from }
import ./puzzle { Puzzle }

fn facts_in(row: Record) -> List<Text> { [row.neighborhood, row.pet, row.hobby, row.age] }

// The proofs say who shares a huddle, but a class goes by the words and pictures that it's shown.
test "two people's records and tags match just where their blurred facts do" (
  number: CrowdNumber,
  changes: List<Change>,
  is_brief: Bool,
) {
  people = crowd.invent(number, 12)
  blurred = blur_from(changes)
  outcome = Puzzle { people, visible: Fact.all.list(), goal: 2 }.outcome(blurred)
  rows = people.map(person => facts_in(record_of(person, outcome)))
  tags = people.map(person => wording.tags(person, outcome.lens, is_brief))
  for a in people {
    for b in people[..a.id] {
      for column, fact in Fact.all {
        do_match = blurred.grouping(fact).together(a.value(fact), b.value(fact))
        expect (rows[a.id][column] == rows[b.id][column]) == do_match
        expect (tags[a.id].filter(tag => tag.fact == fact)
            == tags[b.id].filter(tag => tag.fact == fact))
          == do_match
      }
    }
  }
}
