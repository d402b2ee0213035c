// What the teacher has set up: the crowd, the facts that are switched on, and the huddle size.
import ./crowd { CrowdNumber, CrowdSize, last_crowd_number }
import ./facts { Fact }
import ./puzzle { Goal, Puzzle }

pub var crowd_number: CrowdNumber = 1
pub var crowd_size: CrowdSize = 48
pub var visible: List<Fact> = []
pub var goal: Goal = 3

pub live people = crowd.invent(@crowd_number, @crowd_size)
pub live puzzle = Puzzle { people: @people, visible: @visible, goal: @goal }

pub fn set_visible(fact: Fact, is_on: Bool) {
  @visible = Fact.all.filter(other => if other == fact { is_on } else { @visible.has(other) })
}

pub fn show_every_fact() { @visible = Fact.all.list() }

pub fn set_goal(size: Goal) { @goal = size }

pub fn set_crowd_size(size: CrowdSize) { @crowd_size = size }

// Picks any crowd but the present one.
pub fn new_crowd() {
  @crowd_number = (@crowd_number + Random.below(last_crowd_number - 1)) % last_crowd_number + 1
}
