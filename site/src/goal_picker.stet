// The choice of how large every huddle has to be.
import ./lesson
import ./playback
import ./puzzle { largest_goal, smallest_goal }

pub view GoalPicker() {
  <div class="row">
    <strong id="goal-label">"Huddles of at least"</strong>
    <div class="segmented end" role="group" aria-labelledby="goal-label">
      for goal in smallest_goal..=largest_goal {
        <button
          class="small"
          aria-label="At least {goal}"
          aria-pressed={goal == lesson.goal}
          on.click={playback.choose_goal(goal)}
        >
          "{goal}"
        </button>
      }
    </div>
  </div>
}
