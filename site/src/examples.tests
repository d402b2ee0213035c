// The values that tests share: crowds, facts, blurs, answers and their links. The helpers that work
// the page itself are in reading.tests.
import codec
import crc
import ./answer { Answer }
import ./blur { Blur }
import ./crowd { AgeValue, CategoryValue, Person }
import ./facts { Fact }
import ./planner
import ./puzzle { Puzzle }
import ./roster { Roster }
import ./setup { OfferedGoal, Setup }

// Ann, Bo and Cy live at the Harbor, and Di and Ed in the Old Town. Cy has a cat, Ed has a fish and
// the rest have dogs. They're 20, 24, 25, 39 and 40, and they all play soccer.
pub fn five_people() -> List<Person> {
  [
    Person { id: 0, name: "Ann", neighborhood: 0, pet: 0, hobby: 0, age: 0 },
    Person { id: 1, name: "Bo", neighborhood: 0, pet: 0, hobby: 0, age: 4 },
    Person { id: 2, name: "Cy", neighborhood: 0, pet: 1, hobby: 0, age: 5 },
    Person { id: 3, name: "Di", neighborhood: 1, pet: 0, hobby: 0, age: 19 },
    Person { id: 4, name: "Ed", neighborhood: 1, pet: 2, hobby: 0, age: 20 },
  ]
}

// Turns generated switches, one for each fact, into the facts that are showing. They say which are
// hidden so that the simplest input has every fact.
pub fn facts_except(hidden: [Bool]) -> List<Fact> { Fact.all.filter(fact => not hidden[Int(fact)]) }

// A generated setup may repeat its facts or have them in any order, as the page's never do.
pub fn in_order(given: Setup) -> Setup {
  Setup { ..given, visible: Fact.all.filter(fact => given.visible.has(fact)) }
}

pub type Change = widen | combine(Fact, AgeValue, CategoryValue) | sharpen(Fact, AgeValue)

pub fn blur_from(changes: [Change]) -> Blur {
  var blurred = Blur.exact()
  for change in changes {
    blurred = match change {
      :widen => blurred.after(:widen_ages)
      :combine(:age, age, _) => blurred.after(:combine(:age, age % 39, age % 39 + 1))
      :combine(fact, a, b) => blurred.after(:combine(fact, a % fact.value_count, b))
      :sharpen(fact, value) => blurred.sharpened(fact, value % fact.value_count)
    }
  }

  blurred
}

// All the ages in one band, and then a band started at each of these.
pub fn bands_from(ages: [Int]) -> Blur {
  var blurred = blur_from([:widen, :widen, :widen, :widen])
  for age in ages { blurred = blurred.sharpened(:age, age - 20) }
  blurred
}

// An answer to the puzzle of the twelve people in reading.tests, with just their ages showing.
pub fn banded_answer(name: Str, ages: [Int], goal: OfferedGoal = 3) -> Answer {
  Answer(name, Setup { crowd_size: 12, goal, visible: [:age] }, bands_from(ages))
}

// The class's list for that puzzle, with no answers yet.
pub fn empty_roster() -> Roster {
  twelve = Puzzle { people: crowd.invent(1, 12), visible: [:age], goal: 3 }
  Roster(Setup { crowd_size: 12, visible: [:age] }, planner.plan(twelve))
}

pub fn link_for(handed: Answer) -> Text { "/?handin={handed.code()}" }

pub fn banded_link(name: Str, ages: [Int], goal: OfferedGoal = 3) -> Text {
  link_for(banded_answer(name, ages, goal: goal))
}

pub fn signed(body: Str) -> Text { "{body}.{Int(crc.crc32(0, body)).hex(8)}" }

// The code of an answer that starts a band at 45, under a name that the page may refuse.
pub fn forged_code(name: Str) -> Text {
  signed("1-12-3-age.0000000000000000000000000ppppppppppppppp.{codec.hex(name)}")
}
