// The choice of how large every huddle has to be.
import ./lesson
import ./playback
import ./setup { offered_goals }
import ./wording

pub view GoalPicker() {
  live too_large = offered_goals.filter(goal => lesson.chosen.with_goal(goal) is none)

  <div class="sizes">
    <strong id="goal-label">"Huddles of at least"</strong>
    <div class="segmented" role="group" aria-labelledby="goal-label">
      for goal in offered_goals {
        <button
          class="small"
          aria-label="At least {goal}"
          aria-pressed={goal == lesson.goal}
          disabled={@too_large.has(goal)}
          on.click={playback.choose_goal(goal)}
        >
          "{goal}"
        </button>
      }
    </div>
    if not @too_large.is_empty() {
      sizes = wording.list_of(@too_large.map(goal => "{goal}"), "or")
      <small>"A crowd of {lesson.crowd_size} is too small for huddles of {sizes}."</small>
    }
  </div>
}
