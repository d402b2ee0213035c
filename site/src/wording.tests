import ./crowd { CrowdNumber }
import ./examples { facts_except, five_people }
import ./grouping { Grouping }
import ./planner
import ./puzzle { Goal, Puzzle }

test "a blurred value names everything in its group" {
  var pets = Blur.exact()
  var said = List<Text>()
  for value in 1..6 {
    pets = pets.after(:combine(:pet, 0, value))
    said.push(blurred_value(pets, :pet, 1))
  }

  expect said[..2] == ["Dog or Cat", "Dog, Cat or Fish"] and said[4] == "Any pet"
  expect blurred_value(Blur.exact(), :age, 9) == "29"
  expect blurred_value(Blur.exact().after(:widen_ages), :age, 9) == "25–29"
}

test "tags show what a huddle shares, and no more" {
  blurred = Blur.exact().after(:combine(:pet, 1, 2)).after(:widen_ages)
  lens = Lens { visible: [:neighborhood, :pet, :age], blur: blurred }
  cy = five_people()[2]
  expect tags(cy, lens, false).map(tag => tag.emoji + tag.words) == ["⚓Harbor", "🐱🐟", "25–29"]
  expect tags(cy, lens, true).map(tag => tag.emoji + tag.words) == ["⚓", "🐱🐟", "25–29"]
}

// Checks a step's sentence against the crowd, and the blurs before and after that step.
fn expect_true(said: Str, everyone: [Person], fact: Fact, earlier: Grouping, later: Grouping) {
  values = List.filled_by(fact.value_count, value => value)
  if fact == :age {
    expect values.all(age => said.ends_with(" {later.group_of(age).size} years."))
    return
  }

  expect said.contains(fact.plural)
  if said.contains("Any {fact.name}") {
    expect later.is_one_group()
    return
  }

  named = values.filter(value => said.contains(fact.value_name(value)))
  expect later.group_of(named[0]) == named and earlier.group_of(named[0]) != named

  // Whatever is called rarest has to be, among those that anyone has.
  ranked = if said.contains("groups") { earlier } else { Grouping.exact(fact.value_count) }
  sizes = values.map(value => everyone.count(person => ranked.together(person.value(fact), value)))
  for value in named {
    expect values.all(
      other => named.has(other) or sizes[other] == 0 or sizes[other] >= sizes[value]
    )
  }
}

test "what's said of each step is true of the crowd" (
  number: CrowdNumber,
  goal: Goal,
  hidden: [Bool; 4],
) {
  visible = facts_except(hidden)
  people = crowd.invent(number, max(12, goal) + number % 20)
  plan = planner.plan(Puzzle { people, visible, goal })
  for step, move in plan.moves {
    (earlier, later) = (plan.blurs[step], plan.blurs[step + 1])
    changed = visible.filter(fact => earlier.grouping(fact) != later.grouping(fact))
    expect changed.size == 1
    fact = changed[0]
    said = describe_move(move, later)
    expect_true(said, plan.puzzle.people, fact, earlier.grouping(fact), later.grouping(fact))
  }
}
