// How blurry each of the four facts is, and the moves that change that.
import json { Json }
import ./facts { Fact, age_count, category_count }
import ./grouping { Grouping }

const first_band_years = 5

pub type Blur { neighborhoods: Grouping, pets: Grouping, hobbies: Grouping, ages: Grouping }
  claim @neighborhoods.leaders.size == category_count and @pets.leaders.size == category_count
  claim @hobbies.leaders.size == category_count and @ages.leaders.size == age_count
  // A band that's labeled 20–29 has every age between those.
  // allow(slow-guard): there are only 40 ages.
  claim @ages.is_banded()

pub Blur is Json

// These are the only ways to make a fact blurrier, for the page and for a student alike.
pub type Move = widen_ages | combine(fact: Fact, a: Int, b: Int)

// An age can only be combined with the next one, so that a band never has a gap.
pub fn Move.is_legal(self) -> Bool {
  match self {
    :widen_ages => true
    :combine(:age, a, b) => 0 < b < age_count and a == b - 1
    :combine(_, a, b) => 0 <= a < category_count and 0 <= b < category_count
  }
}

pub fn Blur.exact() -> Blur {
  Blur {
    neighborhoods: Grouping.exact(category_count),
    pets: Grouping.exact(category_count),
    hobbies: Grouping.exact(category_count),
    ages: Grouping.exact(age_count),
  }
}

// Returns none if a grouping is for another number of values, or an age band has a gap.
pub fn Blur.of(
  take neighborhoods: Grouping,
  take pets: Grouping,
  take hobbies: Grouping,
  take ages: Grouping,
) -> Blur? {
  claim every given: Blur {
    if given.neighborhoods == old neighborhoods
        and given.pets == old pets
        and given.hobbies == old hobbies
        and given.ages == old ages {
      result == given
    }
  }

  if neighborhoods.leaders.size != category_count
      or pets.leaders.size != category_count
      or hobbies.leaders.size != category_count
      or ages.leaders.size != age_count {
    return none
  }

  for age, leader in ages.leaders {
    if ages.leaders[leader..age].any(other => other != leader) { return none }
  }

  Blur { neighborhoods, pets, hobbies, ages }
}

pub fn Blur.grouping(self, fact: Fact) -> read Grouping {
  match fact {
    :neighborhood => @neighborhoods
    :pet => @pets
    :hobby => @hobbies
    :age => @ages
  }
}

pub spec fn Blur.covers(self, finer: Blur) -> Bool {
  every fact: Fact { @grouping(fact).covers(finer.grouping(fact)) }
}

pub spec fn Blur.sharpness(self) -> Int {
  @neighborhoods.sharpness() + @pets.sharpness() + @hobbies.sharpness() + @ages.sharpness()
}

// Whether the move would join any groups.
pub spec fn Move.changes(self, blurred: Blur) -> Bool {
  @is_legal() and match self {
    :widen_ages => blurred.grouping(:age).groups().size > 1
    :combine(fact, a, b) => not blurred.grouping(fact).together(a, b)
  }
}

// Exact ages widen to bands of five years, and after that the bands pair up.
pub fn Blur.after(self, move: Move) -> Blur {
  require move.is_legal()
  claim result.covers(self)
  claim if move.changes(self) { result.sharpness() < @sharpness() }
  claim if move is :combine(fact, a, b) {
    result.grouping(fact).together(a, b)
      and every other: Fact { other == fact or result.grouping(other) == @grouping(other) }
  }

  // A move blurs nothing that it wasn't asked to.
  claim if move is :combine(fact, a, b) {
    every value, leader in @grouping(fact).leaders {
      @grouping(fact).together(value, a)
        or @grouping(fact).together(value, b)
        or result.grouping(fact).leaders[value] == leader
    }
  } else {
    every other: Fact { other == :age or result.grouping(other) == @grouping(other) }
  }

  match move {
    :widen_ages =>
      @replacing(:age, @ages.widened(if @ages.is_exact() { first_band_years } else { 2 }))
    :combine(fact, a, b) => @replacing(fact, @grouping(fact).joined(a, b))
  }
}

// Takes a category out of its group, or starts a new band at an age.
pub fn Blur.sharpened(self, fact: Fact, value: Int) -> Blur {
  claim @covers(result)
  claim every other: Fact { other == fact or result.grouping(other) == @grouping(other) }

  // Two values stay together just when they're on the same side of the cut.
  claim every a in 0..fact.value_count {
    every b in 0..fact.value_count {
      result.grouping(fact).together(a, b)
        == (@grouping(fact).together(a, b)
          and if fact == :age { (a < value) == (b < value) } else { (a == value) == (b == value) })
    }
  }

  if fact == :age { return @replacing(:age, @ages.cut_before(value)) }
  @replacing(fact, @grouping(fact).without(value))
}

// Keeps the blur of these facts, and leaves the others exact.
pub fn Blur.only(self, facts: [Fact]) -> Blur {
  claim every fact: Fact {
    result.grouping(fact)
      == if facts.has(fact) { @grouping(fact) } else { Blur.exact().grouping(fact) }
  }

  exact = Blur.exact()
  Blur {
    neighborhoods: if facts.has(:neighborhood) { @neighborhoods } else { exact.neighborhoods },
    pets: if facts.has(:pet) { @pets } else { exact.pets },
    hobbies: if facts.has(:hobby) { @hobbies } else { exact.hobbies },
    ages: if facts.has(:age) { @ages } else { exact.ages },
  }
}

fn Blur.replacing(self, fact: Fact, take grouping: Grouping) -> Blur {
  proved require grouping.leaders.size == fact.value_count
  proved require if fact == :age { grouping.is_banded() }

  match fact {
    :neighborhood => Blur { ..self, neighborhoods: grouping }
    :pet => Blur { ..self, pets: grouping }
    :hobby => Blur { ..self, hobbies: grouping }
    :age => Blur { ..self, ages: grouping }
  }
}
