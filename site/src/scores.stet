// A student's best blur for each puzzle that they've solved.
import ./blur { Blur }
import ./crowd
import ./puzzle { Outcome, Puzzle }
import ./setup { Setup }

pub type Scores { bests: List<Outcome> }
  claim every best in @bests { best.is_success() }

pub fn Scores.new() -> Scores {
  claim every attempt: Outcome { result.best_beside(attempt) is none }

  Scores { bests: [] }
}

// Takes each blur by its setup's code, and judges it afresh, so that a save can't claim a score.
pub fn Scores.of(blurs: Map<Text, Blur>) -> Scores {
  var scores = Scores()
  for code, blurred in blurs {
    chosen = Setup.read(code) else continue
    people = crowd.invent(chosen.crowd_number, chosen.crowd_size)
    scores.note(Puzzle { people, visible: chosen.visible, goal: chosen.goal }.outcome(blurred))
  }

  scores
}

fn is_same_puzzle(a: Outcome, b: Outcome) -> Bool {
  a.goal == b.goal and a.lens.visible == b.lens.visible and a.people == b.people
}

// Returns the best so far at the puzzle that this is an attempt at.
pub fn Scores.best_beside(self, attempt: Outcome) -> Outcome? {
  // A score never comes from a failure, or from an easier puzzle.
  claim if result is some(best) {
    best.people == attempt.people
      and best.goal == attempt.goal
      and best.lens.visible == attempt.lens.visible
      and every huddle in best.huddles { huddle.size() >= attempt.goal }
  }

  @bests.first_where(best => is_same_puzzle(best, attempt))
}

pub fn Scores.note(edit self, attempt: Outcome) {
  // The best is the lowest of the successes so far, and the earlier one if there's a tie. No other
  // puzzle's best changes.
  spec is_record = attempt.is_success()
    and if (old self).best_beside(attempt) is some(earlier) { attempt.lost < earlier.lost }
  claim every asked: Outcome {
    if is_record
        and asked.people == attempt.people
        and asked.lens.visible == attempt.lens.visible
        and asked.goal == attempt.goal {
      @best_beside(asked) == attempt
    } else {
      @best_beside(asked) == (old self).best_beside(asked)
    }
  }

  if not attempt.is_success() { return }
  if @best_beside(attempt) is some(best) and best.lost <= attempt.lost { return }
  @bests.retain(other => not is_same_puzzle(other, attempt))
  @bests.push(attempt)
}
