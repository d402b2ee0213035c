// The controls for the last chapter, which shows why company isn't anonymity.
import ./goal_picker { GoalPicker }
import ./leaks { Leak }
import ./name_view { StudentName }
import ./scene

pub view CatchPanel() {
  <GoalPicker/>
  <p class="introduction">
    "This is "
    match scene.exhibit.maker {
      :page => "the page's"
      :student => "your best"
      :classmate(name) => { <StudentName name={name}/>"'s" }
    }
    " blur. Every huddle is large enough, and here are two ways that it can still go wrong."
  </p>
  for leak in Leak.all {
    <label class="leak">
      <input
        type="radio"
        name="leak"
        aria-label={leak.title}
        checked={leak == scene.leak}
        on.change={scene.show_leak(leak)}
      />
      <span><strong>{leak.title}</strong>{leak.story}</span>
    </label>
  }
  <h3>"Talk it over"</h3>
  <ul>
    <li>"Would larger huddles close these leaks? What would that cost?"</li>
    <li>"Whose facts were blurred the most, and is that fair?"</li>
    <li>"Which three facts would pick you out of this room?"</li>
  </ul>
}
