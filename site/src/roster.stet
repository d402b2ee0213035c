// The class's answers to one puzzle, and how they rank.
import extra/text_order
import ./answer { Answer }
import ./blur { Blur }
import ./detail
import ./huddles { gather }
import ./names { id_of }
import ./planner { Plan }
import ./puzzle { Outcome, Puzzle }
import ./setup { Setup }

pub const most_names = 60

// An answer, under its name's id, and how it fared.
pub data Entry { id: Text, answer: Answer, outcome: Outcome }

pub data Row { entry: Entry, place: Int? }

pub type Roster {
  pub readonly setup: Setup,
  pub readonly puzzle: Puzzle,
  pub readonly pages_blur: Blur,
  pub readonly entries: List<Entry>,
}
  claim @entries.size <= most_names
  claim every i, entry in @entries {
    entry.id == id_of(entry.answer.name) and every j in 0..i { @entries[j].id != entry.id }
  }
  // Whatever a link or a save holds, its answer is to this puzzle, and was judged here.
  claim every entry in @entries {
    entry.answer.setup == @setup
      and entry.outcome.people == @puzzle.people
      and entry.outcome.goal == @puzzle.goal
      and entry.outcome.lens == @puzzle.lens(entry.answer.blur)
      and entry.outcome.lost == detail.lost(@puzzle.people, entry.outcome.lens)
  }

// Every huddle has the chosen size, and the blur isn't the page's own.
pub spec fn Roster.deserves_place(self, blurred: Blur) -> Bool {
  (every huddle in gather(@puzzle.people, @puzzle.lens(blurred)) {
    huddle.members.size >= @puzzle.goal
  }) and any fact in @puzzle.visible { blurred.grouping(fact) != @pages_blur.grouping(fact) }
}

// What became of an answer. It's `outdone` if its name's earlier answer keeps the row.
pub type Fate = listed | outdone | no_room | other_puzzle

// `plan` is the page's plan for that setup's puzzle.
pub fn Roster.new(chosen: Setup, plan: Plan) -> Roster {
  Roster { setup: chosen, puzzle: plan.puzzle, pages_blur: plan.pages_blur(), entries: [] }
}

// Takes answers by their codes, and judges them afresh, so that a save can't claim a place.
pub fn Roster.of(chosen: Setup, plan: Plan, codes: [Text]) -> Roster {
  claim result.setup == chosen and result.puzzle == plan.puzzle
  claim result.pages_blur == plan.pages_blur()

  var roster = Roster(chosen, plan)
  for code in codes { _ = roster.add(Answer.read(code) else continue) }
  roster
}

pub fn Roster.codes(self) -> List<Text> { @entries.map(entry => entry.answer.code()) }

fn Roster.earns_place(self, outcome: Outcome) -> Bool {
  outcome.is_success() and not outcome.shows_blur(@pages_blur)
}

pub fn Roster.add(edit self, handed: Answer) -> Fate {
  spec name = id_of(handed.name)
  spec is_new = every entry in old @entries { entry.id != name }
  claim (result == :other_puzzle) == (handed.setup != @setup)

  // The 60 is written out on purpose, so that a change to `most_names` fails this claim.
  claim (result == :no_room) == (handed.setup == @setup and is_new and old @entries.size == 60)

  claim every earlier in old @entries {
    if handed.setup == @setup and earlier.id == name {
      (result == :outdone)
        == (@deserves_place(earlier.answer.blur)
          and (not @deserves_place(handed.blur)
            or detail.lost(@puzzle.people, @puzzle.lens(handed.blur)) >= earlier.outcome.lost))
    }
  }

  claim if is_new { result != :outdone }
  claim if result == :listed {
    any entry in @entries { entry.answer == handed }
  } else {
    identical(self, old self)
  }

  // Nobody else's row comes, goes or changes.
  claim every entry in old @entries { entry.id == name or @entries.has(entry) }
  claim every entry in @entries { entry.id == name or (old @entries).has(entry) }
  claim identical(self, Roster { ..old self, entries: @entries })

  if handed.setup != @setup { return :other_puzzle }

  id = id_of(handed.name)
  found = @entries.find_where(entry => entry.id == id)
  if found is none and @entries.size == most_names { return :no_room }

  entry = Entry { id, answer: handed, outcome: @puzzle.outcome(handed.blur) }
  if found is some(at) {
    if @keeps_row(@entries[at].outcome, entry.outcome) { return :outdone }
    @entries[at] = entry
  } else {
    @entries.push(entry)
  }

  :listed
}

fn Roster.keeps_row(self, earlier: Outcome, later: Outcome) -> Bool {
  @earns_place(earlier) and (not @earns_place(later) or later.lost >= earlier.lost)
}

pub fn Roster.remove(edit self, id: Str) {
  claim @entries == (old @entries).filter(entry => entry.id != id)

  @entries.retain(entry => entry.id != id)
}

// Those with a place come first, from the least lost. Apart from that, the order is alphabetical.
pub fn Roster.rows(self) -> List<Row> {
  claim result.size == @entries.size
  claim every row in result { @entries.has(row.entry) }
  claim every entry in @entries {
    any row in result { row.entry == entry }
  }

  claim every row in result {
    (row.place is not none) == @deserves_place(row.entry.answer.blur)
  }

  claim every row in result {
    if row.place is some(place) {
      place
        == 1 + @entries.count(
          other => @deserves_place(other.answer.blur)
            and other.outcome.lost < row.entry.outcome.lost
        )
    }
  }

  // This is the harm: earning a place, and being listed under someone who didn't, or who lost more.
  claim every i, row in result {
    every j in 0..i {
      if row.place is not none {
        result[j].place is not none and result[j].entry.outcome.lost <= row.entry.outcome.lost
      }
    }
  }

  var rows = @entries.map(entry => Row { entry, place: @place_of(entry.outcome) })
  rows.sort_by(row => (text_order.sort_key(row.entry.id), row.entry.id))
  rows.sort_by(row => if row.place is none { Int.max_value() } else { row.entry.outcome.lost })
  rows
}

fn Roster.place_of(self, outcome: Outcome) -> Int? {
  if not @earns_place(outcome) { return none }
  1 + @entries.count(other => @earns_place(other.outcome) and other.outcome.lost < outcome.lost)
}

// Says why a row has no place, or nothing if it has one.
pub fn Row.remark(self) -> Text {
  if @place is not none { return "" }
  match @entry.outcome.exposed {
    0 => "The page's own blur"
    1 => "1 still needs more company"
    short => "{short} still need more company"
  }
}
