// The answers that have been handed in for the chosen puzzle.
import storage
import ./lesson
import ./playback
import ./report { Report }
import ./roster { Roster }

// The answers' codes, under each setup's code. They're saved for this tab alone.
live saved = storage.slot("answers", Map<Text, List<Text>>(), area: :tab)

pub live list = Roster.of(lesson.chosen, playback.plan, @saved.value.get(lesson.code) else [])
pub live rows = @list.rows()
pub live blurred = @rows.first()?.entry.answer.blur else playback.plan.answer()

fn save(changed: Roster) {
  (code, codes) = (lesson.code, changed.codes())
  @saved.change(it => it[code] = copy codes)
}

pub fn add_from(text: Str) -> Report {
  var changed = copy @list
  said = report.add_all(edit changed, text)
  save(changed)
  said
}
