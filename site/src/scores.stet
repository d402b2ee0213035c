// A student's best blur for each puzzle that they've solved.
import ./puzzle { Outcome }

pub type Scores { bests: List<Outcome> }
  claim every best in @bests { best.is_success() }

pub fn Scores.new() -> Scores { Scores { bests: [] } }

fn is_same_puzzle(a: Outcome, b: Outcome) -> Bool {
  a.goal == b.goal and a.lens.visible == b.lens.visible and a.people == b.people
}

// Returns the best so far at the puzzle that this is an attempt at.
pub fn Scores.best_beside(self, attempt: Outcome) -> Outcome? {
  // A score never comes from a failure, or from an easier puzzle.
  claim if result is some(best) {
    best.people == attempt.people
      and best.lens.visible == attempt.lens.visible
      and every huddle in best.huddles { huddle.size() >= attempt.goal }
  }

  @bests.first_where(best => is_same_puzzle(best, attempt))
}

pub fn Scores.note(edit self, attempt: Outcome) {
  if not attempt.is_success() { return }
  if @best_beside(attempt) is some(best) and best.lost <= attempt.lost { return }
  @bests.retain(other => not is_same_puzzle(other, attempt))
  @bests.push(attempt)
}
