// The answers that have been handed in for the chosen puzzle, and which of them shows.
import json { Json }
import storage
import ./address
import ./answer { Answer }
import ./lesson
import ./names { id_of }
import ./playback
import ./report { Report }
import ./roster { Fate, Roster, Row }
import ./setup { Setup }

// The answers' codes, under each setup's code.
data Saved { lists: Map<Text, List<Text>> = Map() }

Saved is Json

live saved = storage.slot("answers", Saved {}, area: :tab)

pub live list = Roster.of(lesson.chosen, playback.plan, @saved.value.lists.get(lesson.code) else [])
pub live rows = @list.rows()

// What the teacher last asked to see. `unlisted` is an answer whose link was opened, but which got
// no row.
type Choice = top_row | row(setup: Setup, id: Text) | unlisted(answer: Answer, fate: Fate)

var choice = Choice.top_row

// The answer that's on the crowd. Its fate is `listed` just if it has a row.
pub data Shown { answer: Answer, fate: Fate }

// A choice counts only at its own puzzle, and any other shows its top row.
pub live shown: Shown? = match @choice {
  :unlisted(handed, fate) if handed.setup == lesson.chosen => Shown { answer: handed, fate }
  :row(chosen, id) if chosen == lesson.chosen =>
    (@rows.first_where(row => row.entry.id == id) else @rows.first()).map(shown_row)
  else => @rows.first().map(shown_row)
}

fn shown_row(row: Row) -> Shown { Shown { answer: row.entry.answer, fate: :listed } }

pub live blurred = @shown?.answer.blur else playback.pages_blur

task add_opened_answer {
  handed = address.opening.answer else return
  fate = change_list(changed => changed.add(handed))

  // The fate doesn't say whether it has a row, since an answer that's opened twice is outdone by
  // its own first copy.
  id = id_of(handed.name)
  has_row = @list.entries.any(entry => entry.id == id and entry.answer.blur == handed.blur)
  @choice = if has_row { :row(lesson.chosen, id) } else { :unlisted(handed, fate) }
}

pub fn show(id: Str) { @choice = :row(lesson.chosen, id) }

// An unlisted answer shows only until a list is next used, here or in `remove`.
pub fn add_from(text: Str) -> Report {
  if @choice is :unlisted(_, _) { @choice = :top_row }
  change_list(changed => report.add_all(edit changed, text))
}

pub fn remove(id: Str) {
  if @choice is :unlisted(_, _) or @choice == :row(lesson.chosen, id) { @choice = :top_row }
  change_list(changed => changed.remove(id))
}

// Changes the chosen puzzle's list and saves it, and passes on what `change` returns.
fn change_list<T>(change: fn(edit Roster) -> T) -> T {
  var changed = copy @list
  said = change(edit changed)
  (code, codes) = (lesson.code, changed.codes())
  @saved.change(it => it.lists[code] = copy codes)
  said
}
