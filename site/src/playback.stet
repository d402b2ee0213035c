// The page's plan for the chosen puzzle, where it ends, and how much of it has been shown.
import ./exhibit { Exhibit }
import ./lesson
import ./planner
import ./setup { OfferedGoal }

// Someone who's at the end stays there when they choose another size, so they can compare blurs.
type Position = step(Int) | end

var position = Position.step(0)

pub live plan = planner.plan(lesson.puzzle)
pub live pages_blur = @plan.pages_blur()
pub live pages_exhibit = Exhibit.of_plan(@plan)
pub live pages_outcome = @pages_exhibit.outcome

pub live last_step = @plan.moves.size
pub live step = if @position is :step(number) { min(number, @last_step) } else { @last_step }
pub live shown = @plan.blurs[@step]

pub fn go_to(number: Int) {
  @position = if number >= @last_step { :end } else { :step(max(number, 0)) }
}

pub fn choose_goal(size: OfferedGoal) {
  // A shorter plan may have brought them to its end. Someone who hasn't begun stays at the start,
  // even of a plan with no steps.
  if @position != :step(0) { go_to(@step) }
  lesson.set_goal(size)
}

pub fn rewind() { @position = :step(0) }
