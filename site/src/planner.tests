import ./crowd { CrowdNumber }
import ./examples { facts_except, five_people }
import ./puzzle { Goal }

fn moves(visible: List<Fact>, goal: Goal) -> List<Move> {
  plan(Puzzle { people: five_people(), visible, goal }).moves
}

test "a crowd that already has company isn't blurred" {
  expect moves([], 5).is_empty()
  expect moves([:neighborhood], 2).is_empty()
}

test "the rarest categories go first, and those that nobody has are left alone" {
  blurred = plan(Puzzle { people: five_people(), visible: [:pet], goal: 2 }).pages_blur()
  expect blurred.grouping(:pet).leaders == [0, 1, 1, 3, 4, 5]
}

test "age bands widen until even the oldest has company" {
  expect moves([:age], 2) == List.filled(4, Move.widen_ages)
}

test "age bands stop widening once they are wide enough" {
  blurred =
    plan(Puzzle { people: five_people()[..3].list(), visible: [:pet, :age], goal: 3 }).pages_blur()
  expect blurred.grouping(:age).groups() == [0, 10, 20, 30]
}

test "every plan ends in success" (number: CrowdNumber, goal: Goal, hidden: [Bool; 4]) {
  visible = facts_except(hidden)
  puzzle = Puzzle { people: crowd.invent(number, max(12, goal) + number % 20), visible, goal }
  expect puzzle.outcome(plan(puzzle).pages_blur()).is_success()
}

test "the largest crowd gets a plan for every goal" {
  puzzle = Puzzle { people: crowd.invent(1, 96), visible: Fact.all.list(), goal: each(2..21) }
  expect puzzle.outcome(plan(puzzle).pages_blur()).is_success()
  expect not puzzle.outcome(Blur.exact()).is_success()
}

// Cats with fish hides one difference, where the two neighborhoods together hide six.
test "a cheap move comes before a costly one that helps little" {
  expect moves([:neighborhood, :pet], 2)
    == [Move.combine(:pet, 1, 2), Move.combine(:neighborhood, 1, 0)]
}

test "each size's plan begins with the plan for the size below, and adds its own best moves" (
  number: CrowdNumber,
  hidden: [Bool; 4],
) {
  visible = facts_except(hidden)
  people = crowd.invent(number, 12 + number % 20)
  var expected = List<Move>(), blurred = Blur.exact()
  for goal in 2..=min(20, people.size) {
    puzzle = Puzzle { people, visible, goal }
    while not puzzle.outcome(blurred).is_success() {
      move = best_move(puzzle, blurred)
      blurred = blurred.after(move)
      expected.push(move)
    }

    expect plan(puzzle).moves == expected
  }
}

// The number of steps and the tenths of a percent lost, for each size from 2 to 8.
fn endings(number: CrowdNumber, visible: List<Fact>) -> List<(Int, Int)> {
  List.filled_by(7, above => {
    puzzle = Puzzle { people: crowd.invent(number, 48), visible, goal: 2 + above }
    steps = plan(puzzle)
    (steps.moves.size, puzzle.outcome(steps.pages_blur()).lost)
  })
}

test "a size that's met already adds no steps" {
  expect endings(12, Fact.all.list()) == List.filled(2, (15, 561)) + List.filled(5, (16, 703))
}

test "the scores to beat rise with the size" {
  expect endings(1, [:pet, :age]).map(ending => ending.1) == [173, 320, 320, 442, 710, 710, 710]
}
