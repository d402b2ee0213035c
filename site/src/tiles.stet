// What the editors show for each value of a fact.
import ./facts { Fact }
import ./puzzle { Outcome }
import ./wording

pub data Tile { key value: Int, people: Int, exposed: Int, starts_group: Bool, ends_group: Bool }

// The tiles of each group are side by side.
pub fn tiles_for(outcome: Outcome, fact: Fact) -> List<Tile> {
  grouping = outcome.lens.blur.grouping(fact)
  small_huddles = outcome.huddles.filter(huddle => huddle.size() < outcome.goal)
  exposed = small_huddles.flat_map(huddle => huddle.members)
  grouping.groups().flat_map(leader => {
    group = grouping.group_of(leader)
    group.map(value => Tile {
      value,
      people: outcome.people.count(person => person.value(fact) == value),
      exposed: exposed.count(person => person.value(fact) == value),
      starts_group: value == leader,
      ends_group: group.last() == value,
    })
  })
}

pub fn Tile.has_partners(self) -> Bool { not (@starts_group and @ends_group) }

pub fn Tile.census(self) -> Text {
  if @exposed == 0 { return wording.people(@people) }
  "{wording.people(@people)}, {@exposed} short of company"
}
