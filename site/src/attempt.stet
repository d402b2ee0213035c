// The blur that a student is making by hand. It's kept when the crowd or the size changes.
import storage
import extra/undo
import ./blur { Blur, Move }
import ./facts { Fact }
import ./lesson

// It's saved for this tab alone, so that the next student at a shared computer starts afresh.
live saved = storage.slot("blur", Blur.exact(), area: :tab, on.outside_change: @history.clear())

pub live blurred = @saved.value
pub var history = undo.History<Blur>.new()

// The category that was pressed first, and is waiting for another to be combined with.
pub var picked: (Fact, Int)? = none

pub live outcome = lesson.puzzle.outcome(@blurred)

pub fn replace_with(next: Blur) {
  drop_pick()
  if next == @blurred { return }
  @history.record(@blurred)
  @saved.set(next)
}

pub fn make(move: Move) { replace_with(@blurred.after(move)) }

pub fn sharpen(fact: Fact, value: Int) { replace_with(@blurred.sharpened(fact, value)) }

pub fn press_category(fact: Fact, value: Int) {
  if @picked == some((fact, value)) {
    drop_pick()
  } else if @picked is some((of, first))
      and of == fact
      and not @blurred.grouping(fact).together(first, value) {
    make(:combine(fact, first, value))
  } else {
    @picked = (fact, value)
  }
}

// Joins the band that starts at this age to the one before, or else starts a band here.
pub fn press_age(age: Int) {
  starts_band = @blurred.grouping(:age).leaders[age] == age
  if starts_band { make(:combine(:age, age - 1, age)) } else { sharpen(:age, age) }
}

pub fn drop_pick() { @picked = none }

pub fn go_back() {
  drop_pick()
  var earlier = copy @blurred
  if @history.undo(edit earlier) { @saved.set(earlier) }
}

pub fn go_forward() {
  drop_pick()
  var later = copy @blurred
  if @history.redo(edit later) { @saved.set(later) }
}
