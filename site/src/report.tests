import ./crowd
import ./examples { banded_answer, link_for }
import ./planner
import ./puzzle { Puzzle }

// This fails by running out of steps, if each name is compared with all those before it.
test "thousands of the largest names are reported promptly, each once and as it first came" {
  twelve = Puzzle { people: crowd.invent(1, 12), visible: [:age], goal: 3 }
  var list = Roster(Setup { crowd_size: 12, visible: [:age] }, planner.plan(twelve))
  accents = "\u{301}\u{316}".repeat(7)
  names = List.filled_by(3000, i => "{i}" + "Z{accents}".repeat(16))
  goal: setup.OfferedGoal = each(3, 4)
  links =
    (names + [names[2999].lower_ascii()]).map(name => link_for(banded_answer(name, [], goal: goal)))
  said = add_all(edit list, links.join(" "))
  expect said.without_room.values().map(name => "{name}")
    == if goal == 3 { names[60..] } else { [] }
  expect said.for_other_puzzles.values().map(name => "{name}")
    == if goal == 4 { names[..] } else { [] }
}
