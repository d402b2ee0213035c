// The answers that have been handed in for the chosen puzzle.
import json { Json }
import storage
import ./address
import ./answer { Answer }
import ./lesson
import ./names { id_of }
import ./playback
import ./report { Report }
import ./roster { Fate, Roster }

// The answers' codes, under each setup's code.
data Saved { lists: Map<Text, List<Text>> = Map() }

Saved is Json

live saved = storage.slot("answers", Saved {}, area: :tab)

pub live list = Roster.of(lesson.chosen, playback.plan, @saved.value.lists.get(lesson.code) else [])
pub live rows = @list.rows()

// The row that was pressed, by its setup's code and its id.
var pressed: (Text, Text)? = none

live shown_row =
  @rows.first_where(row => @pressed == some((lesson.code, row.entry.id))) else @rows.first()

// An answer whose link was opened shows even if it got no row, until the list is next used.
var turned_away: (Answer, Fate)? = none

pub live unlisted = if @turned_away?.0.setup == lesson.chosen { @turned_away } else { none }

pub live shown: Answer? = if @unlisted is some((handed, _)) {
  handed
} else {
  @shown_row?.entry.answer
}

pub live blurred = @shown?.blur else playback.pages_blur

task add_opened_answer {
  handed = address.opening.answer else return
  var changed = copy @list
  fate = changed.add(handed)
  save(changed)
  id = id_of(handed.name)
  if changed.entries.any(entry => entry.id == id and entry.answer.blur == handed.blur) {
    show(id)
  } else {
    @turned_away = (handed, fate)
  }
}

pub fn show(id: Str) {
  @turned_away = none
  @pressed = (lesson.code, id)
}

fn save(changed: Roster) {
  @turned_away = none
  (code, codes) = (lesson.code, changed.codes())
  @saved.change(it => it.lists[code] = copy codes)
}

pub fn add_from(text: Str) -> Report {
  var changed = copy @list
  said = report.add_all(edit changed, text)
  save(changed)
  said
}

pub fn remove(id: Str) {
  var changed = copy @list
  changed.remove(id)
  save(changed)
  if @pressed == some((lesson.code, id)) { @pressed = none }
}
