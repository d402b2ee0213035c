// The page's own way to blur. It's tidy and shortsighted on purpose, so that a class can follow it
// and then beat it: it only widens all the age bands at once, or combines a fact's two rarest
// groups.
import ./blur { Blur, Move }
import ./crowd { largest_crowd }
import ./detail
import ./facts { Fact }
import ./huddles { count_exposed, count_lookalikes, gather }
import ./pairs
import ./puzzle { Puzzle, largest_goal }

// `blurs` has the exact facts first, and then what each move leaves.
pub type Plan {
  pub readonly puzzle: Puzzle,
  pub readonly moves: List<Move>,
  pub readonly blurs: List<Blur>,
}
  claim @blurs.size == @moves.size + 1 and @blurs[0] == Blur.exact()
  claim every i, move in @moves { move.is_legal() and @blurs[i + 1] == @blurs[i].after(move) }
  claim not needs_more(@puzzle, @blurs[@moves.size])

// The blur at the end of the plan, which is the one that students try to beat.
pub fn Plan.pages_blur(self) -> read Blur { @blurs[@moves.size] }

pub fn plan(puzzle: Puzzle) -> Plan {
  // Every puzzle gets a plan.
  claim terminates
  claim never panics
  claim result.puzzle == puzzle
  claim every huddle in gather(puzzle.people, puzzle.lens(result.pages_blur())) {
    huddle.size() >= puzzle.goal
  }

  // It blurs no further once everyone has company.
  claim every i in 0..result.moves.size { needs_more(puzzle, result.blurs[i]) }
  claim every i, move in result.moves { move == step_from(puzzle, result.blurs[i]) }

  var moves = List<Move>(), blurs: List<Blur> = [Blur.exact()]
  while needs_more(puzzle, blurs[moves.size]) {
    decreases blurs[moves.size].sharpness()

    move = step_from(puzzle, blurs[moves.size])
    blurs.push(blurs[moves.size].after(move))
    moves.push(move)
  }

  Plan { puzzle, moves, blurs }
}

// A larger size's plan has every step of a smaller one's, and each shows the same blur.
pub proof fn a_larger_size_carries_on(smaller: Puzzle, larger: Puzzle, step: Int) {
  require smaller == Puzzle { ..larger, goal: smaller.goal } and smaller.goal <= larger.goal
  require 0 <= step < plan(smaller).blurs.size
  claim plan(larger).blurs.get(step) == plan(smaller).blurs[step]

  if step > 0 { a_larger_size_carries_on(smaller, larger, step - 1) }
}

// This is the harm: choosing a larger size, at any step or at the end, and seeing a huddle break
// apart or the meter fall.
pub proof fn a_larger_size_takes_no_blur_away(smaller: Puzzle, larger: Puzzle, from: Int, to: Int) {
  require smaller == Puzzle { ..larger, goal: smaller.goal } and smaller.goal <= larger.goal
  require 0 <= from < plan(smaller).blurs.size and from <= to < plan(larger).blurs.size

  spec earlier = smaller.lens(plan(smaller).blurs[from])
  spec later = larger.lens(plan(larger).blurs[to])
  claim every huddle in gather(smaller.people, earlier) {
    any wider in gather(larger.people, later) {
      every person in huddle.members { wider.members.has(person) }
    }
  }

  claim if detail.lost(smaller.people, earlier) returns was {
    if detail.lost(larger.people, later) returns now { now >= was }
  }

  a_larger_size_carries_on(smaller, larger, from)
  later_steps_are_blurrier(plan(larger), from, to)
  huddles.blurrier_never_splits_a_huddle(larger.people, earlier, later)
  detail.blurring_never_lowers_the_meter(larger.people, earlier, later.blur)
}

proof fn later_steps_are_blurrier(steps: Plan, from: Int, to: Int) {
  require 0 <= from <= to < steps.blurs.size
  claim steps.blurs[to].covers(steps.blurs[from])

  if from < to { later_steps_are_blurrier(steps, from, to - 1) }
}

fn needs_more(puzzle: Puzzle, blurred: Blur) -> Bool {
  count_exposed(puzzle.people, puzzle.lens(blurred), puzzle.goal) != 0
}

// A step works toward the smallest size that isn't met yet, whichever size was chosen. That's how
// each size's plan comes to carry on from the plan for the size below.
fn step_from(puzzle: Puzzle, blurred: Blur) -> Move {
  proved require needs_more(puzzle, blurred)

  sizes = gather(puzzle.people, puzzle.lens(blurred)).map(huddle => huddle.size())
  smallest = sizes.min() else panic("someone needs company, so there's a huddle")
  best_move(Puzzle { ..puzzle, goal: smallest + 1 }, blurred)
}

// Returns the move that buys the most company for the detail that it costs.
fn best_move(puzzle: Puzzle, blurred: Blur) -> Move {
  proved require needs_more(puzzle, blurred)
  claim result.is_legal() and result.changes(blurred)

  var best: (Move, F64)? = none
  for at, fact in puzzle.visible {
    invariant if best is some((chosen, _)) {
      chosen.changes(blurred)
    } else {
      every earlier in puzzle.visible[..at] { is_blurred_away(puzzle, blurred, earlier) }
    }

    move = next_move(puzzle, blurred, fact) else continue
    worth = worth_of(puzzle, fact, blurred, blurred.after(move))
    if worth > (best?.1 else -1.0) { best = (move, worth) }
  }

  best?.0 else panic("with every fact blurred away, the whole crowd is one large enough huddle")
}

spec fn is_blurred_away(puzzle: Puzzle, blurred: Blur, fact: Fact) -> Bool {
  every a in puzzle.people {
    every b in puzzle.people {
      blurred.grouping(fact).together(a.value(fact), b.value(fact))
    }
  }
}

// Returns none if the fact has nothing left to blur.
fn next_move(puzzle: Puzzle, blurred: Blur, fact: Fact) -> Move? {
  claim if result is some(move) {
    move.changes(blurred)
  } else {
    is_blurred_away(puzzle, blurred, fact)
  }

  grouping = blurred.grouping(fact)
  held = puzzle.people.map(person => grouping.leaders[person.value(fact)])
  var groups = grouping.groups().filter(group => held.has(group))
  groups.sort_by(group => held.count(other => other == group))
  [rarest, next_rarest, ..] = groups else return none
  prove groups.count_of(rarest) == 1
  prove rarest != next_rarest
  if fact == :age { :widen_ages } else { :combine(fact, rarest, next_rarest) }
}

// Adding one avoids dividing by zero, and favors the cheapest move when none of them helps yet.
fn worth_of(puzzle: Puzzle, fact: Fact, from: Blur, to: Blur) -> F64 {
  proved require to.covers(from)
  claim result >= 0.0

  gain = missing_company(puzzle, from) - missing_company(puzzle, to)
  cost =
    detail.count_hidden(puzzle.people, fact, to) - detail.count_hidden(puzzle.people, fact, from)

  // Blurring takes away no company and brings back no detail, so neither number is negative.
  prove every person in puzzle.people {
    count_lookalikes(puzzle.people, puzzle.lens(to), person)
      >= count_lookalikes(puzzle.people, puzzle.lens(from), person)
  } by {
    huddles.blurrier_never_takes_company_away(
      puzzle.people,
      puzzle.lens(from),
      puzzle.lens(to),
      person,
    )
  }

  prove 0 <= gain <= largest_goal * largest_crowd
  proof pairs.blurring_hides_no_fewer(puzzle.people, fact, from, to)
  F64(gain + 1) / F64(cost + 1)
}

fn missing_company(puzzle: Puzzle, blurred: Blur) -> Int {
  claim 0 <= result <= largest_goal * largest_crowd

  lens = puzzle.lens(blurred)
  puzzle.people.sum(person => max(0, puzzle.goal - count_lookalikes(puzzle.people, lens, person)))
}
