// A student's best blur for each puzzle that they've solved.
import ./blur { Blur }
import ./crowd
import ./puzzle { Outcome, Puzzle }
import ./setup { Setup }

pub type Scores { bests: List<Outcome> }
  claim every best in @bests { best.is_success() }

pub fn Scores.new() -> Scores {
  claim every pages: Outcome { result.best_against(pages) is none }

  Scores { bests: [] }
}

// Takes each blur by its setup's code, and judges it afresh, so that a save can't claim a score.
pub fn Scores.of(blurs: Map<Text, Blur>) -> Scores {
  var scores = Scores()
  for code, blurred in blurs {
    chosen = Setup.read(code) else continue
    people = crowd.invent(chosen.crowd_number, chosen.crowd_size)
    saved = Puzzle { people, visible: chosen.visible, goal: chosen.goal }.outcome(blurred)
    if saved.is_success() { scores.bests.push(saved) }
  }

  scores
}

fn is_same_puzzle(a: Outcome, b: Outcome) -> Bool {
  a.goal == b.goal and a.lens.visible == b.lens.visible and a.people == b.people
}

// Returns the best so far at a puzzle, given how the page's own blur fares at it.
pub fn Scores.best_against(self, pages: Outcome) -> Outcome? {
  // A score never comes from a failure, or from an easier puzzle.
  claim if result is some(best) {
    best.people == pages.people
      and best.goal == pages.goal
      and best.lens.visible == pages.lens.visible
      and every huddle in best.huddles { huddle.size() >= pages.goal }
  }

  // This is the harm: being given credit for the page's work.
  claim if result is some(best) {
    any fact in pages.lens.visible {
      best.lens.blur.grouping(fact) != pages.lens.blur.grouping(fact)
    }
  }

  // A save may hold the page's own blur. It's passed over here, since spotting it in `Scores.of`
  // would take a plan for every saved puzzle.
  @bests.first_where(best => is_same_puzzle(best, pages) and not best.shows_blur(pages.lens.blur))
}

pub fn Scores.note(edit self, attempt: Outcome, pages: Outcome) {
  require is_same_puzzle(attempt, pages)

  // The best is the lowest of the student's own successes so far, and the earlier one if there's a
  // tie. No other puzzle's best changes.
  spec is_record = attempt.is_success()
    and not attempt.shows_blur(pages.lens.blur)
    and if (old self).best_against(pages) is some(earlier) { attempt.lost < earlier.lost }
  claim if is_record { @best_against(pages) == attempt } else { identical(self, old self) }
  claim every other: Outcome {
    if other.people != attempt.people
        or other.lens.visible != attempt.lens.visible
        or other.goal != attempt.goal {
      @best_against(other) == (old self).best_against(other)
    }
  }

  if not attempt.is_success() or attempt.shows_blur(pages.lens.blur) { return }
  if @best_against(pages) is some(best) and best.lost <= attempt.lost { return }
  @bests.retain(other => not is_same_puzzle(other, attempt))
  @bests.push(attempt)
}
