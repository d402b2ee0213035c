// A lesson's setup, as it's written in the page's address.
import ./crowd { CrowdNumber, CrowdSize, largest_crowd }
import ./facts { Fact }
import ./puzzle { Goal }

pub type OfferedGoal = Goal where it is 2..=8 | 10 | 15 | 20

pub const offered_goals: List<OfferedGoal> = [2, 3, 4, 5, 6, 7, 8, 10, 15, 20]

claim every goal: OfferedGoal { offered_goals.has(goal) }

pub data Setup {
  crowd_number: CrowdNumber = 1,
  crowd_size: CrowdSize = 48,
  goal: OfferedGoal = 3,
  visible: List<Fact> = [],
}
  // No blur could give a huddle more people than the crowd has.
  where goal <= crowd_size

// Any setup makes a puzzle, whether it came from the controls, a link or a save.
claim every chosen: Setup { chosen.goal <= chosen.crowd_size <= largest_crowd }

// Returns none if the crowd is too small for that size.
pub fn Setup.with_goal(self, goal: OfferedGoal) -> Setup? {
  claim never panics
  claim (result is none) == (goal > @crowd_size)
  claim if result is some(changed) { changed == Setup { ..self, goal } }

  if goal > @crowd_size { return none }
  Setup { ..self, goal }
}

// The size stays if the new crowd can fill it, and otherwise falls to the largest that it can.
pub fn Setup.with_crowd_size(self, crowd_size: CrowdSize) -> Setup {
  claim never panics
  claim result.crowd_size == crowd_size
  claim result.crowd_number == @crowd_number and result.visible == @visible
  claim if @goal <= crowd_size {
    result.goal == @goal
  } else {
    every goal: OfferedGoal { goal <= result.goal or goal > crowd_size }
  }

  goal = offered_goals.last_where(size => size <= min(@goal, crowd_size))
    else panic("every crowd can fill the smallest size")
  Setup { ..self, crowd_size, goal }
}

// A code ends at the first character that isn't one of these.
const code_characters = ascii_set_where(c => c is 'a'..='z' | 'A'..='Z' | '0'..='9' | '-')

// Gives a text such as "7-48-3-pet-age".
pub fn Setup.code(self) -> Text {
  claim not result.has('.')
  claim every byte in result.bytes { code_characters.has(byte) }

  "{@crowd_number}-{@crowd_size}-{@goal}" + @visible.map(fact => "-{fact.name}").join("")
}

// Reads the code that the text starts with, and returns none if that's damaged.
pub fn Setup.read(text: Str) -> Setup? {
  claim never panics

  // This is the harm: opening a puzzle that isn't the one that the link spells out.
  spec written = text.bytes[..text.bytes.skip(0, code_characters)].parts('-')
  claim if result is some(found) {
    written.size >= 3
      and written[0].to_int() == found.crowd_number
      and written[1].to_int() == found.crowd_size
      and written[2].to_int() == found.goal
      and (every fact in found.visible { written.has(fact.name.bytes) })
      and every part in written[3..] {
        any fact in found.visible { fact.name.bytes == part }
      }
  }

  parts = text[..text.bytes.skip(0, code_characters)].split('-').list()
  [number, size, goal, ..] = parts else return none
  if parts[3..].any(part => Fact.from_name(part) is none) { return none }
  Setup {
    crowd_number: try CrowdNumber.of(try number.to_int()),
    crowd_size: try CrowdSize.of(try size.to_int()),
    visible: Fact.all.filter(fact => parts.has(fact.name)),
  }.with_goal(try OfferedGoal.of(try goal.to_int()))
}

// Whether no fact is repeated or out of its usual order, as is true of any setup that the page
// makes.
pub spec fn Setup.is_in_order(self) -> Bool {
  @visible == Fact.all.filter(fact => @visible.has(fact))
}

pub proof fn a_setup_reads_back(chosen: Setup) {
  require chosen.is_in_order()
  claim Setup.read(chosen.code()) == chosen

  prove chosen.code().bytes.skip(0, code_characters) == chosen.code().size

  numbers = "{chosen.crowd_number}-{chosen.crowd_size}-{chosen.goal}"
  prove numbers.bytes.parts('-')
    == ["{chosen.crowd_number}".bytes, "{chosen.crowd_size}".bytes, "{chosen.goal}".bytes]
  each_fact_adds_a_part(numbers, chosen.visible)
  prove every fact: Fact { not numbers.bytes.parts('-').has(fact.name.bytes) }
  prove every fact: Fact {
    chosen.code().bytes.parts('-').has(fact.name.bytes) == chosen.visible.has(fact)
  }
}

// A lesson's link opens the same puzzle whatever follows it, unless that carries the code on.
pub proof fn a_setup_reads_back_before(chosen: Setup, after: Str, text: Str) {
  require chosen.is_in_order() and text.bytes == chosen.code().bytes + after.bytes
  require after.is_empty() or after[0] is not 'a'..='z' | 'A'..='Z' | '0'..='9' | '-'
  claim Setup.read(text) == chosen

  a_setup_reads_back(chosen)
  prove text.bytes.skip(0, code_characters) == chosen.code().size
}

proof fn each_fact_adds_a_part(start: [u8], facts: [Fact]) {
  spec parts = (start + facts.map(fact => "-{fact.name}").join("").bytes).parts('-')
  claim parts == start.parts('-') + facts.map(fact => fact.name.bytes)

  if facts.last() is some(last) {
    earlier = facts[..facts.size - 1]
    each_fact_adds_a_part(start, earlier)
    prove facts.map(fact => "-{fact.name}").join("").bytes
      == earlier.map(fact => "-{fact.name}").join("").bytes + ['-'] + last.name.bytes
    parts_join(start + earlier.map(fact => "-{fact.name}").join("").bytes, '-', last.name.bytes)
  }
}
