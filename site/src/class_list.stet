// The answers that have been handed in for the chosen puzzle.
import storage
import ./lesson
import ./playback
import ./report { Report }
import ./roster { Roster }

// The answers' codes, under each setup's code. They're saved for this tab alone.
live saved = storage.slot("answers", Map<Text, List<Text>>(), area: :tab)

pub live list = Roster.of(lesson.chosen, playback.plan, @saved.value.get(lesson.code) else [])
pub live rows = @list.rows()

// The row that was pressed, by its setup's code and its id.
var pressed: (Text, Text)? = none

live shown_row =
  @rows.first_where(row => @pressed == some((lesson.code, row.entry.id))) else @rows.first()

pub live shown = @shown_row?.entry.answer
pub live blurred = @shown?.blur else playback.plan.answer()

pub fn show(id: Str) { @pressed = (lesson.code, id) }

fn save(changed: Roster) {
  (code, codes) = (lesson.code, changed.codes())
  @saved.change(it => it[code] = copy codes)
}

pub fn add_from(text: Str) -> Report {
  var changed = copy @list
  said = report.add_all(edit changed, text)
  save(changed)
  said
}

pub fn remove(id: Str) {
  var changed = copy @list
  changed.remove(id)
  save(changed)
  if @pressed == some((lesson.code, id)) { @pressed = none }
}
