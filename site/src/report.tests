import ./examples { banded_link, empty_roster }

// This fails by running out of steps, if each name is compared with all those before it.
test "thousands of the largest names are reported promptly, each once and as it first came" {
  var list = empty_roster()
  accents = "\u{301}\u{316}".repeat(7)
  names = List.filled_by(3000, i => "{i}" + "Z{accents}".repeat(16))
  goal: setup.OfferedGoal = each(3, 4)
  links = (names + [names[2999].lower_ascii()]).map(name => banded_link(name, [], goal: goal))
  said = add_all(edit list, links.join(" "))
  expect said.without_room.values().map(name => "{name}")
    == if goal == 3 { names[60..] } else { [] }
  expect said.for_other_puzzles.values().map(name => "{name}")
    == if goal == 4 { names[..] } else { [] }
}
