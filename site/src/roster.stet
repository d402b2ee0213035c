// The class's answers to one puzzle, and how they rank.
import unicode
import extra/text_order
import ./answer { Answer, Name }
import ./blur { Blur }
import ./planner { Plan }
import ./puzzle { Outcome, Puzzle }
import ./setup { Setup }

pub const most_names = 60

// An answer, and how it fared. Names that differ only in capitals have the same `id`.
pub data Entry { id: Text, answer: Answer, outcome: Outcome }

pub data Row { entry: Entry, place: Int? }

pub type Roster {
  pub readonly setup: Setup,
  pub readonly puzzle: Puzzle,
  pub readonly pages_blur: Blur,
  pub readonly entries: List<Entry>,
}

// What became of an answer. It's `outdone` if its name's earlier answer keeps the row.
pub type Fate = listed | outdone | no_room | other_puzzle

pub fn id_of(name: Name) -> Text { unicode.name_key(name) }

// `plan` is the page's plan for that setup's puzzle.
pub fn Roster.new(chosen: Setup, plan: Plan) -> Roster {
  Roster { setup: chosen, puzzle: plan.puzzle, pages_blur: plan.answer(), entries: [] }
}

// Takes answers by their codes, and judges them afresh, so that a save can't claim a place.
pub fn Roster.of(chosen: Setup, plan: Plan, codes: [Text]) -> Roster {
  var roster = Roster(chosen, plan)
  for code in codes { _ = roster.add(Answer.read(code) else continue) }
  roster
}

pub fn Roster.codes(self) -> List<Text> { @entries.map(entry => entry.answer.code()) }

fn Roster.earns_place(self, outcome: Outcome) -> Bool {
  outcome.is_success() and not outcome.shows_blur(@pages_blur)
}

pub fn Roster.add(edit self, handed: Answer) -> Fate {
  if handed.setup != @setup { return :other_puzzle }

  id = id_of(handed.name)
  found = @entries.find_where(entry => entry.id == id)
  if found is none and @entries.size == most_names { return :no_room }

  entry = Entry { id, answer: handed, outcome: @puzzle.outcome(handed.blur) }
  if found is some(at) {
    if @keeps_row(@entries[at].outcome, entry.outcome) { return :outdone }
    @entries[at] = entry
  } else {
    @entries.push(entry)
  }

  :listed
}

fn Roster.keeps_row(self, earlier: Outcome, later: Outcome) -> Bool {
  @earns_place(earlier) and (not @earns_place(later) or later.lost >= earlier.lost)
}

pub fn Roster.remove(edit self, id: Str) { @entries.retain(entry => entry.id != id) }

// Those with a place come first, from the least lost. Apart from that, the order is alphabetical.
pub fn Roster.rows(self) -> List<Row> {
  placed = @entries.filter(entry => @earns_place(entry.outcome)).map(entry => entry.outcome.lost)
  var rows = @entries.map(entry => {
    ahead = placed.count(lost => lost < entry.outcome.lost)
    Row { entry, place: if @earns_place(entry.outcome) { ahead + 1 } else { none } }
  })

  rows.sort_by(row => {
    (row.place else most_names + 1, text_order.sort_key(row.entry.id), row.entry.id)
  })

  rows
}

// Says why a row has no place, or nothing if it has one.
pub fn Row.remark(self) -> Text {
  if @place is not none { return "" }
  match @entry.outcome.exposed {
    0 => "The page's own blur"
    1 => "1 still needs more company"
    short => "{short} still need more company"
  }
}
