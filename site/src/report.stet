// Adds the answers in a pasted text to a list, and notes what became of them. inbox.stet puts that
// into words.
import ./links { find_answers }
import ./names { Name, id_of }
import ./roster { Roster }
import ./setup { Setup }

// A report is only true of the list's own `setup`. `read` counts the answers to that, whether or
// not they got a row. Names are kept by their ids, so that each is given once.
pub data Report {
  setup: Setup,
  read: Int = 0,
  damaged: Int = 0,
  for_other_puzzles: Map<Text, Name> = Map(),
  without_room: Map<Text, Name> = Map(),
}

pub fn add_all(edit list: Roster, text: Str) -> Report {
  var report = Report { setup: list.setup }
  for found in find_answers(text) {
    handed = found else {
      report.damaged += 1
      continue
    }

    fate = list.add(handed)
    if fate == :other_puzzle {
      note(edit report.for_other_puzzles, handed.name)
    } else {
      report.read += 1
    }

    if fate == :no_room { note(edit report.without_room, handed.name) }
  }

  report
}

fn note(edit names: Map<Text, Name>, name: Name) { _ = names.get_or_insert(id_of(name), name) }
