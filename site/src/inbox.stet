// The box into which the teacher pastes links, and what the page says of them.
import unicode
import ./class_list
import ./lesson
import ./name_view { StudentNames }
import ./report { Report }
import ./roster { most_names }

pub view Inbox() {
  var pasted = ""
  var latest: Report? = none

  fn add_answers() {
    // A double click's second press finds the box empty, and mustn't replace the first's report.
    if unicode.trim(@pasted).is_empty() { return }
    @latest = class_list.add_from(@pasted)
    @pasted = ""
  }

  <form class="inbox" on.submit={add_answers()}>
    <textarea
      aria-label="Links that were handed in"
      placeholder="Paste the links that were handed in, or a whole chat."
      rows="2"
      value={edit @pasted}
    ></textarea>
    <button class="primary">"Add answers"</button>
    <p class="report" role="status">
      if @latest is some(said) and said.setup == lesson.chosen { <ReportText said={said}/> }
    </p>
  </form>
}

view ReportText(said: Report) {
  (others, left_out) = (said.for_other_puzzles.values(), said.without_room.values())

  "Read {said.read.with_noun("answer", "answers")} for this puzzle. "
  if said.damaged == 0 {
    "No link was damaged."
  } else {
    "{said.damaged.with_noun("link was", "links were")} damaged."
  }
  if not others.is_empty() {
    " "<StudentNames listed={others} ending="'s"/>
    if others.size == 1 { " was for another puzzle." } else { " were for another puzzle." }
  }
  if not left_out.is_empty() {
    " {left_out.size.with_noun("name", "names")} didn't fit, since a list holds {most_names}: "
    <StudentNames listed={left_out}/>"."
  }
}
