import ./crowd
import ./detail { percent }
import ./examples { banded_answer, empty_roster }
import ./model { Marks, Model }

fn roster_of(answers: [Answer]) -> Roster {
  var roster = empty_roster()
  for handed in answers { _ = roster.add(handed) }
  roster
}

fn lines(roster: Roster) -> List<Text> {
  roster.rows().map(row => {
    place = if row.place is some(number) { "{number}" } else { "-" }
    "{place} {row.entry.answer.name} {percent(row.entry.outcome.lost)} {row.remark()}".trim()
  })
}

test "the order is alphabetical whatever the capitals, accents or order of arrival" {
  var names: List<Text> = ["Al 2", "Al 10", "bo", "Cy", "Émile", "Eve", "Zoe", "Zoë"]
  expected = copy names
  if each(true, false) { names.reverse() }
  ages: List<Int> = [each(45, 28)]
  rows = roster_of(names.map(name => banded_answer(name, ages))).rows()
  expect rows.map(row => row.entry.answer.name) == expected
}

test "a name is the same in any capitals, but not with another accent" {
  roster = roster_of(["zoë", "ZOE\u{308}", "Zoe"].map(name => banded_answer(name, [59])))
  expect roster.rows().map(row => row.entry.answer.name) == ["Zoe", "ZOE\u{308}"]
  expect roster.rows()[0].remark() == "1 still needs more company"
}

test "a full list takes no new name until one is removed, but its names can hand in again" {
  var roster = roster_of(List.filled_by(60, i => banded_answer("No. {i}", [])))
  expect roster.add(banded_answer("Ada", [45])) == :no_room
  expect roster.add(banded_answer("no. 59", [45])) == :listed
  expect roster.entries.size == 60 and lines(roster)[0] == "1 no. 59 45.5%"
  roster.remove(id_of("NO. 7"))
  expect roster.add(banded_answer("Ada", [45])) == :listed
}

test "an answer to another crowd, size or set of facts isn't added" {
  var roster = roster_of([])
  ours = banded_answer("Ada", [45])
  other = each(
    Setup { ..ours.setup, crowd_number: 2 },
    Setup { ..ours.setup, crowd_size: 13 },
    Setup { ..ours.setup, goal: 2 },
    Setup { ..ours.setup, visible: [:pet, :age] },
  )
  expect roster.add(Answer("Ada", other, ours.blur)) == :other_puzzle and roster.entries.is_empty()
}

// There are few of each, so that names repeat and figures tie. The page's own band starts at 40.
table Pupil | name_typed: Str {
  ada       | "Ada"
  ada_again | "ADA"
  ben       | "ben"
  cy        | "Cy"
  dee       | "dee"
}

table Cut | age: Int {
  a       | 28
  b       | 32
  c       | 40
  d       | 41
  e       | 45
  f       | 48
  g       | 52
}

type Step = hand(Pupil, Cut?, Cut?) | remove(Pupil)

data Plain { name: Text, lost: F64, short: Int, is_placed: Bool }

fn judge_plainly(name: Str, ages: [Int]) -> Plain {
  var marks = Marks.exact()
  marks.by_fact[3] = List.filled_by(40, value => ages.count(age => age <= 20 + value))
  model = Model { people: crowd.invent(1, 12), visible: [:age], goal: 3, marks }
  is_pages_own = ages.size > 0 and ages.all(age => age == 40)
  short = model.count_short()
  Plain { name, lost: model.percent_lost(), short, is_placed: short == 0 and not is_pages_own }
}

fn plain_lines(kept: [Plain]) -> List<Text> {
  by_name = kept.sorted_by(plain => plain.name.lower_ascii())
  placed = by_name.filter(plain => plain.is_placed).sorted_by(plain => plain.lost)
  var found = List<Text>(), place = 0
  for i, plain in placed {
    if i == 0 or placed[i - 1].lost != plain.lost { place = i + 1 }
    found.push("{place} {plain.name} {plain.lost.to_fixed(1)}%")
  }

  for plain in by_name.filter(plain => not plain.is_placed) {
    need = if plain.short == 1 { "needs" } else { "need" }
    why = if plain.short == 0 {
      "The page's own blur"
    } else {
      "{plain.short} still {need} more company"
    }

    found.push("- {plain.name} {plain.lost.to_fixed(1)}% {why}")
  }

  found
}

test "the list agrees with a plain one, through any answers and removals" (steps: List<Step>) {
  var roster = roster_of([]), kept = List<Plain>()
  for step in steps {
    match step {
      :hand(pupil, one, other) => {
        ages = [one, other].filter_map(cut => cut?.age)
        _ = roster.add(banded_answer(pupil.name_typed, ages))
        new = judge_plainly(pupil.name_typed, ages)
        earlier = kept.first_where(plain => plain.name.equals_no_case_ascii(new.name))
        if earlier is some(was) and was.is_placed and (not new.is_placed or new.lost >= was.lost) {
          expect lines(roster) == plain_lines(kept)
          continue
        }

        kept.retain(plain => not plain.name.equals_no_case_ascii(new.name))
        kept.push(new)
      }
      :remove(pupil) => {
        roster.remove(id_of(pupil.name_typed))
        kept.retain(plain => not plain.name.equals_no_case_ascii(pupil.name_typed))
      }
    }

    expect lines(roster) == plain_lines(kept)
  }
}
