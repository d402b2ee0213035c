// A lesson's setup, as it's written in the page's address.
import ./crowd { CrowdNumber, CrowdSize }
import ./facts { Fact }
import ./puzzle { Goal }

pub data Setup {
  crowd_number: CrowdNumber = 1,
  crowd_size: CrowdSize = 48,
  goal: Goal = 3,
  visible: List<Fact> = [],
}

// Gives a text such as "7-48-3-pet-age".
pub fn Setup.code(self) -> Text {
  claim not result.has('.')

  "{@crowd_number}-{@crowd_size}-{@goal}" + @visible.map(fact => "-{fact.name}").join("")
}

pub fn Setup.read(code: Str) -> Setup? {
  parts = code.split('-').list()
  [number, size, goal, ..] = parts else return none
  Setup {
    crowd_number: try CrowdNumber.of(try number.to_int()),
    crowd_size: try CrowdSize.of(try size.to_int()),
    goal: try Goal.of(try goal.to_int()),
    visible: Fact.all.filter(fact => parts.has(fact.name)),
  }
}

// Whether no fact is repeated or out of its usual order, as is true of any setup that the page
// makes.
pub spec fn Setup.is_in_order(self) -> Bool {
  @visible == Fact.all.filter(fact => @visible.has(fact))
}

pub proof fn a_setup_reads_back(chosen: Setup) {
  require chosen.is_in_order()
  claim Setup.read(chosen.code()) == chosen

  numbers = "{chosen.crowd_number}-{chosen.crowd_size}-{chosen.goal}"
  prove numbers.bytes.parts('-')
    == ["{chosen.crowd_number}".bytes, "{chosen.crowd_size}".bytes, "{chosen.goal}".bytes]
  each_fact_adds_a_part(numbers, chosen.visible)
  prove every fact: Fact { not numbers.bytes.parts('-').has(fact.name.bytes) }
  prove every fact: Fact {
    chosen.code().bytes.parts('-').has(fact.name.bytes) == chosen.visible.has(fact)
  }
}

proof fn each_fact_adds_a_part(start: [u8], facts: [Fact]) {
  spec parts = (start + facts.map(fact => "-{fact.name}").join("").bytes).parts('-')
  claim parts == start.parts('-') + facts.map(fact => fact.name.bytes)

  if facts.last() is some(last) {
    earlier = facts[..facts.size - 1]
    each_fact_adds_a_part(start, earlier)
    prove facts.map(fact => "-{fact.name}").join("").bytes
      == earlier.map(fact => "-{fact.name}").join("").bytes + ['-'] + last.name.bytes
    parts_join(start + earlier.map(fact => "-{fact.name}").join("").bytes, '-', last.name.bytes)
  }
}
