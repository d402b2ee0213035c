// The controls for the fourth chapter, in which the teacher compares the class's answers.
import fields
import extra/data_table
import ./class_list
import ./detail { percent }
import ./goal_picker { GoalPicker }
import ./lesson
import ./playback
import ./report { Report }
import ./roster { Row, most_names }

pub view ClassPanel() {
  <GoalPicker/>
  <Inbox/>
  <p class="to-beat">
    if playback.answer.lost == 0 {
      "No blurring is needed, so there's no beating the page's "
    } else {
      "The figure to beat is the page's "
    }
    <strong>{percent(playback.answer.lost)}</strong>
    " lost."
  </p>
  <Standings/>
}

view Inbox() {
  var pasted = ""

  // A report is only true of the puzzle that it was made for, so it's kept with that one's code.
  var latest: (Text, Report)? = none

  fn add_answers() {
    @latest = (lesson.code, class_list.add_from(@pasted))
    @pasted = ""
  }

  <form class="inbox" on.submit={add_answers()}>
    <textarea
      aria-label="Links that were handed in"
      placeholder="Paste the links that were handed in, or a whole chat."
      rows="2"
      value={edit @pasted}
    ></textarea>
    <button class="primary">"Add answers"</button>
    <p class="report" role="status">
      if @latest is some((code, said)) and code == lesson.code { {said.text()} }
    </p>
  </form>
}

// A row, as the table shows it.
pub data Line { id: Text, place: Int?, name: Text, remark: Text, lost: Text }

pub Line is fields.Fields

fn line_of(row: Row) -> Line {
  Line {
    id: row.entry.id,
    place: row.place,
    name: row.entry.answer.name,
    remark: row.remark(),
    lost: percent(row.entry.outcome.lost),
  }
}

view Standings() {
  live lines = class_list.rows.map(line_of)
  live columns = [
    data_table.column("place", "Place", sortable: false),
    data_table.column("name", "Name", sortable: false, cell_class: "wrap"),
    data_table.column("lost", "Lost", sortable: false, numeric: true),
  ]
  live table =
    data_table.table(@lines, line => line.id, @columns, data_table.Query { page_size: most_names })

  <div class="roster">
    <data_table.Table
      table={@table}
      label="The class's answers"
      empty="No answers to this puzzle yet."
      cards={false}
    >
      view cell(line, field) {
        match field {
          "place" => if line.place is some(place) { <strong class="place">"{place}"</strong> }
          "name" => {
            <span class="name">{line.name}</span>
            if line.place is none { <small class="remark">{line.remark}</small> }
          }
          else => <span class="lost">{line.lost}</span>
        }
      }
    </data_table.Table>
  </div>
}
