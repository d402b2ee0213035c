// The crowd as a table, which is how such data looks when it's really published.
import fields
import extra/data_table
import ./crowd { Person }
import ./facts { Fact }
import ./following
import ./huddles { count_lookalikes }
import ./puzzle { Outcome }
import ./wording

pub data Record {
  id: Int,
  name: Text,
  neighborhood: Text,
  pet: Text,
  hobby: Text,
  age: Text,
  huddle: Int,
}

pub Record is fields.Fields

fn record_of(person: Person, outcome: Outcome) -> Record {
  blurred = outcome.lens.blur
  Record {
    id: person.id,
    name: person.name,
    neighborhood: wording.blurred_value(blurred, :neighborhood, person.neighborhood),
    pet: wording.blurred_value(blurred, :pet, person.pet),
    hobby: wording.blurred_value(blurred, :hobby, person.hobby),
    age: wording.blurred_value(blurred, :age, person.age),
    huddle: count_lookalikes(outcome.people, outcome.lens, person),
  }
}

fn columns_for(visible: [Fact]) -> List<data_table.Column> {
  var columns: List<data_table.Column> = [data_table.column("name", "Name")]
  for fact in visible { columns.push(data_table.column(fact.name, fact.title)) }
  columns.push(data_table.column("huddle", "Huddle size"))
  columns
}

pub view Records(outcome: Outcome) {
  live rows = outcome.people.map(person => record_of(person, outcome))
  live columns = columns_for(outcome.lens.visible)
  live table = data_table.table(@rows, row => "{row.id}", @columns)

  fn follow(id: Int) {
    following.toggle(outcome.people[id])
    Window.scroll_into_view("scene")
  }

  <data_table.Table table={@table} label="The records" cards={false}>
    view cell(row, field) {
      if field == "name" {
        <button
          class="link"
          aria-label="Follow {row.name}"
          aria-pressed={following.followed?.id == row.id}
          on.click={follow(row.id)}
        >
          {row.name}
        </button>
      } else {
        {@table.cell_text(row, field)}
      }
    }
  </data_table.Table>
  <data_table.Footer table={@table}/>
}
