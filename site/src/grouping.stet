// Which of one fact's values have been lumped together, such as cats with dogs, or ages 20 to 24.
import json { Json }

// Each value has a leader, which is the lowest value in its group. So there's just one way to write
// a grouping, and `==` compares two of them fairly.
pub type Grouping { pub readonly leaders: List<Int> }
  claim every value, leader in @leaders { 0 <= leader <= value and @leaders[leader] == leader }

pub Grouping is Json

pub fn Grouping.exact(count: Size) -> Grouping {
  claim result.leaders.size == count
  claim every value in 0..count { result.leaders[value] == value }

  Grouping { leaders: List.filled_by(count, value => value) }
}

// Returns none unless each leader is the lowest value in its group.
pub fn Grouping.of(take leaders: List<Int>) -> Grouping? {
  claim if result is some(grouping) { grouping.leaders == old leaders }
  claim (result is not none) == every value, leader in old leaders {
    0 <= leader <= value and (old leaders)[leader] == leader
  }

  for value, leader in leaders {
    if not (0 <= leader <= value and leaders[leader] == leader) { return none }
  }

  Grouping { leaders }
}

pub fn Grouping.together(self, a: Int, b: Int) -> Bool { @leaders[a] == @leaders[b] }

pub fn Grouping.is_exact(self) -> Bool { self == Grouping.exact(@leaders.size) }

pub fn Grouping.is_one_group(self) -> Bool { @leaders.all(leader => leader == 0) }

// Returns the values in this value's group, from the lowest.
pub fn Grouping.group_of(self, value: Int) -> List<Int> {
  List.filled_by(@leaders.size, other => other).filter(other => @together(value, other))
}

// Returns each group's leader, from the lowest.
pub fn Grouping.groups(self) -> List<Int> {
  claim every leader in @leaders { result.has(leader) }
  claim every leader in result {
    @leaders.get(leader) == leader and result.count_of(leader) == 1
  }

  List.filled_by(@leaders.size, value => value).filter(value => @leaders[value] == value)
}

// Whether every two values that are together in `finer` are together here too.
pub spec fn Grouping.covers(self, finer: Grouping) -> Bool {
  @leaders.size == finer.leaders.size and every a in 0..@leaders.size {
    every b in 0..@leaders.size {
      if finer.together(a, b) { @together(a, b) }
    }
  }
}

// Whether each group is an unbroken run of values, as an age band is.
pub spec fn Grouping.is_banded(self) -> Bool {
  every a in 0..@leaders.size {
    every b in @leaders[a]..a { @together(a, b) }
  }
}

// Joining two groups gives some values a lower leader, so this falls, and it can't fall forever.
pub spec fn Grouping.sharpness(self) -> Int {
  claim result >= 0

  @leaders.sum()
}

// Makes one group of a's and b's, and leaves the others alone.
pub fn Grouping.joined(self, a: Int, b: Int) -> Grouping {
  require 0 <= a < @leaders.size and 0 <= b < @leaders.size
  claim result.covers(self) and result.together(a, b)
  claim if @together(a, b) { result == self } else { result.sharpness() < @sharpness() }
  claim every value, leader in @leaders {
    @together(value, a) or @together(value, b) or result.leaders[value] == leader
  }

  kept = min(@leaders[a], @leaders[b])
  dropped = max(@leaders[a], @leaders[b])
  Grouping { leaders: @leaders.map(leader => if leader == dropped { kept } else { leader }) }
}

// Joins the groups in order, `count` at a time.
pub fn Grouping.widened(self, count: Int) -> Grouping {
  require count >= 1
  claim result.covers(self)
  claim if @is_banded() { result.is_banded() }
  claim if count > 1 and @groups().size > 1 { result.sharpness() < @sharpness() }

  var wider = copy self
  for place, leader in @groups() {
    invariant wider.covers(self)
    invariant if @is_banded() { wider.is_banded() }
    invariant wider.sharpness() <= @sharpness()
    invariant if count > 1 and place > 1 { wider.sharpness() < @sharpness() }

    if place % count != 0 { wider = wider.joined(leader - 1, leader) }
  }

  wider
}

// Gives the value a group of its own.
pub fn Grouping.without(self, value: Int) -> Grouping {
  require 0 <= value < @leaders.size
  claim @covers(result)
  claim every other in 0..@leaders.size { result.together(value, other) == (other == value) }

  var heir = 0
  while heir < @leaders.size and (heir == value or not @together(value, heir)) { heir += 1 }

  leaders = List.filled_by(@leaders.size, other => {
    if other == value { value } else if @together(value, other) { heir } else { @leaders[other] }
  })

  Grouping { leaders }
}

// Splits the value's group in two, with the value at the start of the second part.
pub fn Grouping.cut_before(self, value: Int) -> Grouping {
  require 0 <= value < @leaders.size
  claim @covers(result) and result.leaders[value] == value
  claim if @is_banded() { result.is_banded() }

  leaders = List.filled_by(@leaders.size, other => {
    if other >= value and @together(value, other) { value } else { @leaders[other] }
  })

  Grouping { leaders }
}
