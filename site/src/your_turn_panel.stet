// The controls for the third chapter, in which a student blurs the facts by hand.
import icons { Icon }
import ./attempt
import ./blur { Blur }
import ./editors { AgeEditor, CategoryEditor }
import ./goal_picker { GoalPicker }
import ./hand_in { HandIn }
import ./lesson
import ./meter { FactCard }
import ./playback
import ./scoreboard { Scoreboard }

pub view YourTurnPanel() {
  <GoalPicker/>
  <Scoreboard/>
  <Toolbar/>
  <div class="fact-cards" on.keydown.escape={attempt.drop_pick()}>
    <small>
      if lesson.visible.any(fact => fact != :age) { "Press two tiles to combine them. " }
      "Red means too little company."
    </small>
    for fact in lesson.visible {
      <FactCard fact={fact} outcome={attempt.outcome}>
        if fact == :age { <AgeEditor/> } else { <CategoryEditor fact={fact}/> }
      </FactCard>
    }
  </div>
  <HandIn/>
}

view Toolbar() {
  <div class="row" style.--gap="0.35rem">
    <button
      class="small icon"
      aria-label="Undo"
      data-tip="Undo"
      disabled={not attempt.history.can_undo()}
      on.click={attempt.go_back()}
    >
      <Icon name={icons.undo_2}/>
    </button>
    <button
      class="small icon"
      aria-label="Redo"
      data-tip="Redo"
      disabled={not attempt.history.can_redo()}
      on.click={attempt.go_forward()}
    >
      <Icon name={icons.redo_2}/>
    </button>
    <button
      class="small end"
      disabled={attempt.blurred == Blur.exact()}
      on.click={attempt.replace_with(Blur.exact())}
    >
      "Start over"
    </button>
    <button
      class="small"
      disabled={attempt.blurred == playback.pages_blur}
      on.click={attempt.replace_with(playback.pages_blur)}
    >
      "Start from the page's blur"
    </button>
  </div>
}
