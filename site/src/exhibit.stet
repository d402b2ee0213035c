// The blur that the last chapter holds up, to show that even a success can leak.
import ./names { Name }
import ./planner { Plan }
import ./puzzle { Outcome }
import ./roster { Roster }
import ./scores { Scores }

pub type Maker = page | student | classmate(Name)

pub type Exhibit { pub readonly outcome: Outcome, pub readonly maker: Maker }
  // This is what lets The catch's introduction say so in fixed words.
  claim every huddle in @outcome.huddles { huddle.members.size >= @outcome.goal }

pub fn Exhibit.of_plan(plan: Plan) -> Exhibit {
  claim result.outcome == plan.puzzle.outcome(plan.pages_blur()) and result.maker == :page

  Exhibit { outcome: plan.puzzle.outcome(plan.pages_blur()), maker: :page }
}

// The student's best at the same puzzle takes this one's place, if it lost less.
pub fn Exhibit.or_better(self, bests: Scores) -> Exhibit {
  claim result.outcome.people == @outcome.people and result.outcome.goal == @outcome.goal
  claim result.outcome.lens.visible == @outcome.lens.visible
  claim result == self
    or (result.maker == :student
      and result.outcome.lost < @outcome.lost
      and bests.best_against(@outcome) == result.outcome)
  claim if bests.best_against(@outcome) is some(best) { result.outcome.lost <= best.lost }

  if bests.best_against(@outcome) is some(best) and best.lost < @outcome.lost {
    return Exhibit { outcome: best, maker: :student }
  }

  self
}

// So does the top row of the class's list for that puzzle, if it has a place and lost less.
pub fn Exhibit.or_top_of(self, list: Roster) -> Exhibit {
  require list.puzzle.people == @outcome.people and list.puzzle.goal == @outcome.goal
  require list.puzzle.visible == @outcome.lens.visible
  claim result.outcome.people == @outcome.people and result.outcome.goal == @outcome.goal
  claim result.outcome.lens.visible == @outcome.lens.visible
  claim result == self
    or (result.outcome.lost < @outcome.lost and any entry in list.entries {
      list.deserves_place(entry.answer.blur)
        and result.outcome == entry.outcome
        and result.maker == :classmate(entry.answer.name)
    })

  claim every entry in list.entries {
    if list.deserves_place(entry.answer.blur) { result.outcome.lost <= entry.outcome.lost }
  }

  if list.rows().first() is some(top)
      and top.place is not none
      and top.entry.outcome.lost < @outcome.lost {
    return Exhibit { outcome: top.entry.outcome, maker: :classmate(top.entry.answer.name) }
  }

  self
}
