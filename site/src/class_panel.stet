// The controls for the fourth chapter, in which the teacher compares the class's answers.
import fields
import icons { Icon }
import extra/data_table
import ./answer { Answer }
import ./class_list
import ./detail { percent }
import ./goal_picker { GoalPicker }
import ./inbox { Inbox }
import ./legend { Legend }
import ./lesson
import ./name_view { StudentName }
import ./names { Name }
import ./playback
import ./puzzle { Outcome }
import ./roster { Row, most_names }

pub view ClassPanel(outcome: Outcome) {
  <GoalPicker/>
  <Inbox/>
  <p class="to-beat">
    if playback.pages_outcome.lost == 0 {
      "No blurring is needed, so there's no beating the page's "
    } else {
      "The figure to beat is the page's "
    }
    <strong>{percent(playback.pages_outcome.lost)}</strong>
    " lost."
  </p>
  <Standings/>
  <p class="whose" role="status">
    if class_list.shown is some(shown) {
      "This is "<span class="author"><StudentName name={shown.answer.name}/></span>"'s answer."
      if shown.fate == :no_room { " It didn't fit, since a list holds {most_names} names." }
      if shown.fate == :outdone {
        " It isn't listed, since this name's earlier answer keeps its place."
      }
    } else {
      "This is the page's blur."
    }
  </p>
  <Legend outcome={outcome}/>
}

// A row, as the table shows it.
pub data Line { id: Text, place: Int?, name: Name, remark: Text, lost: Text, is_shown: Bool }

pub Line is fields.Fields

fn line_of(row: Row, shown: Answer?) -> Line {
  Line {
    id: row.entry.id,
    place: row.place,
    name: row.entry.answer.name,
    remark: row.remark(),
    lost: percent(row.entry.outcome.lost),
    is_shown: shown == row.entry.answer,
  }
}

view Standings() {
  live lines = class_list.rows.map(row => line_of(row, class_list.shown?.answer))
  live columns = [
    data_table.column("place", "Place", sortable: false),
    data_table.column("name", "Name", sortable: false, cell_class: "wrap"),
    data_table.column("lost", "Lost", sortable: false, width: 76, numeric: true),
    data_table.actions_column("Remove", width: 48),
  ]
  live table =
    data_table.table(@lines, line => line.id, @columns, data_table.Query { page_size: most_names })

  <div class="roster">
    <data_table.Table
      table={@table}
      label="The class's answers"
      empty="No answers to this puzzle yet."
      cards={false}
      style.max-height="min(18rem, 40svh)"
    >
      view cell(line, field) {
        match field {
          "place" => if line.place is some(place) { <strong class="place">"{place}"</strong> }
          "name" => {
            <button
              class="plain row-link name"
              aria-label="Show {line.name}'s answer"
              aria-current={if line.is_shown { "true" }}
              on.click={class_list.show(line.id)}
            >
              <StudentName name={line.name}/>
            </button>
            if line.place is none { <small class="remark">{line.remark}</small> }
          }
          "lost" => <span class="lost">{line.lost}</span>
          else => <button
            class="small icon ghost"
            aria-label="Remove {line.name}"
            on.click={class_list.remove(line.id)}
          >
            <Icon name={icons.x}/>
          </button>
        }
      }
    </data_table.Table>
  </div>
}
