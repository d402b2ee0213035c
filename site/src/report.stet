// Adds the answers in a pasted text to a list, and says what became of them.
import ./answer { Name, find_answers }
import ./roster { Roster, id_of, most_names }
import ./wording

// `read` counts the answers to the list's own puzzle, whether or not they got a row.
pub data Report {
  read: Int = 0,
  damaged: Int = 0,
  for_other_puzzles: List<Name> = [],
  without_room: List<Name> = [],
}

pub fn add_all(edit list: Roster, text: Str) -> Report {
  var report = Report {}
  for found in find_answers(text) {
    handed = found else {
      report.damaged += 1
      continue
    }

    fate = list.add(handed)
    if fate == :other_puzzle {
      note(edit report.for_other_puzzles, handed.name)
    } else {
      report.read += 1
    }

    if fate == :no_room { note(edit report.without_room, handed.name) }
  }

  report
}

fn note(edit names: List<Name>, name: Name) {
  if not names.any(other => id_of(other) == id_of(name)) { names.push(name) }
}

fn were(count: Int) -> Str {
  if count == 1 { "was" } else { "were" }
}

pub fn Report.text(self) -> Text {
  var text = "Read {@read.with_noun("answer", "answers")} for this puzzle. "
  text.add(
    if @damaged == 0 { "No link was" } else { "{@damaged.with_noun("link was", "links were")}" }
  )
  text.add(" damaged.")
  if not @for_other_puzzles.is_empty() {
    whose = wording.list_of(@for_other_puzzles.map(name => "{name}'s"), "and")
    text.add(" {whose} {were(@for_other_puzzles.size)} for another puzzle.")
  }

  if not @without_room.is_empty() {
    names = wording.list_of(@without_room.map(name => "{name}"), "and")
    count = @without_room.size.with_noun("name", "names")
    text.add(" {count} didn't fit, since a list holds {most_names}: {names}.")
  }

  text
}
