// Adds the answers in a pasted text to a list, and says what became of them.
import ./answer { find_answers }
import ./names { Name, id_of }
import ./roster { Roster }

// `read` counts the answers to the list's own puzzle, whether or not they got a row. Names are
// kept by their ids, so that each is given once.
pub data Report {
  read: Int = 0,
  damaged: Int = 0,
  for_other_puzzles: Map<Text, Name> = Map(),
  without_room: Map<Text, Name> = Map(),
}

pub fn add_all(edit list: Roster, text: Str) -> Report {
  var report = Report {}
  for found in find_answers(text) {
    handed = found else {
      report.damaged += 1
      continue
    }

    fate = list.add(handed)
    if fate == :other_puzzle {
      note(edit report.for_other_puzzles, handed.name)
    } else {
      report.read += 1
    }

    if fate == :no_room { note(edit report.without_room, handed.name) }
  }

  report
}

fn note(edit names: Map<Text, Name>, name: Name) { _ = names.get_or_insert(id_of(name), name) }

// Leaves the names out, since they have to be drawn apart from the words around them.
pub fn Report.counts(self) -> Text {
  links = if @damaged == 0 { "No link was" } else { @damaged.with_noun("link was", "links were") }
  "Read {@read.with_noun("answer", "answers")} for this puzzle. {links} damaged."
}
