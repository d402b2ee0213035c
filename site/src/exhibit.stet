// The blur that the last chapter holds up, to show that even a success can leak.
import ./planner { Plan }
import ./puzzle { Outcome }
import ./scores { Scores }

pub type Exhibit { pub readonly outcome: Outcome, pub readonly is_students: Bool }
  // This is what lets `introduction` say so in fixed words.
  claim every huddle in @outcome.huddles { huddle.members.size >= @outcome.goal }

pub fn Exhibit.of_plan(plan: Plan) -> Exhibit {
  claim result.outcome == plan.puzzle.outcome(plan.answer()) and not result.is_students

  Exhibit { outcome: plan.puzzle.outcome(plan.answer()), is_students: false }
}

// The student's best at the same puzzle takes this one's place, if it lost less.
pub fn Exhibit.or_better(self, bests: Scores) -> Exhibit {
  claim result.outcome.people == @outcome.people and result.outcome.goal == @outcome.goal
  claim result.outcome.lens.visible == @outcome.lens.visible
  claim result == self
    or (result.is_students
      and result.outcome.lost < @outcome.lost
      and bests.best_against(@outcome) == result.outcome)
  claim if bests.best_against(@outcome) is some(best) { result.outcome.lost <= best.lost }

  if bests.best_against(@outcome) is some(best) and best.lost < @outcome.lost {
    return Exhibit { outcome: best, is_students: true }
  }

  self
}

pub fn Exhibit.introduction(self) -> Text {
  whose = if @is_students { "your best" } else { "the page's" }
  "This is {whose} blur. Every huddle is large enough, and here are two ways that it can still go wrong."
}
