// A lesson's setup, as it's written in the page's address.
import ./crowd { CrowdNumber, CrowdSize }
import ./facts { Fact }
import ./puzzle { Goal }

pub data Setup {
  crowd_number: CrowdNumber = 1,
  crowd_size: CrowdSize = 48,
  goal: Goal = 3,
  visible: List<Fact> = [],
}

// Gives a text such as "7-48-3-pet-age".
pub fn Setup.code(self) -> Text {
  "{@crowd_number}-{@crowd_size}-{@goal}" + @visible.map(fact => "-{fact.name}").join("")
}

pub fn Setup.read(code: Str) -> Setup? {
  parts = code.split('-').list()
  [number, size, goal, ..] = parts else return none
  Setup {
    crowd_number: try CrowdNumber.of(try number.to_int()),
    crowd_size: try CrowdSize.of(try size.to_int()),
    goal: try Goal.of(try goal.to_int()),
    visible: Fact.all.filter(fact => parts.has(fact.name)),
  }
}
