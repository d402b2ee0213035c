// Who huddles with whom, and whether everyone has enough company. brief.stet states the brief's
// rules from the claims and lemmas here.
import ./blur { Blur }
import ./crowd { Person }
import ./facts { Fact }

// What an onlooker gets to see: some of the facts, each as blurry as `blur` makes it.
pub data Lens { visible: List<Fact>, blur: Blur }

pub type Huddle { pub readonly members: List<Person> }
  claim @members.size > 0

// Any member can stand for the rest, since they all look alike.
pub fn Huddle.first(self) -> read Person { @members[0] }

pub fn Huddle.size(self) -> Int { @members.size }

pub fn Lens.alike(self, a: Person, b: Person) -> Bool {
  claim result == every fact in @visible {
    @blur.grouping(fact).leaders[a.value(fact)] == @blur.grouping(fact).leaders[b.value(fact)]
  }

  claim if @blur == Blur.exact() {
    result == every fact in @visible { a.value(fact) == b.value(fact) }
  }

  @visible.all(fact => @blur.grouping(fact).together(a.value(fact), b.value(fact)))
}

// Whether two lenses differ only in the blur of facts that are switched off.
pub spec fn Lens.has_same_view(self, other: Lens) -> Bool {
  @visible == other.visible
    and every fact in @visible { @blur.grouping(fact) == other.blur.grouping(fact) }
}

pub fn gather(people: [Person], lens: Lens) -> List<Huddle> {
  // Everyone is in a huddle, and nobody is in two.
  claim every person in people {
    any huddle in result { huddle.members.has(person) }
  }

  claim every i, huddle in result {
    every j in 0..i {
      every person in huddle.members { not result[j].members.has(person) }
    }
  }

  // A huddle has everyone who looks like one of its members, and nobody else.
  claim every huddle in result {
    every a in huddle.members {
      every b in people { huddle.members.has(b) == lens.alike(a, b) }
    }
  }

  // Nobody is made up or counted twice, which would make a huddle seem larger than it is.
  claim every huddle in result {
    huddle.members == people.filter(other => lens.alike(huddle.first(), other))
  }

  var huddles = List<Huddle>()
  for person in people {
    invariant every huddle in huddles {
      huddle.members == people.filter(other => lens.alike(huddle.first(), other))
    }

    if huddles.any(huddle => lens.alike(huddle.first(), person)) { continue }
    huddles.push(huddle_of(people, lens, person))
  }

  huddles
}

fn huddle_of(people: [Person], lens: Lens, person: Person) -> Huddle {
  proved require people.has(person)
  claim result.members == people.filter(other => lens.alike(result.first(), other))
  claim lens.alike(result.first(), person)

  members = people.filter(other => lens.alike(person, other))
  prove lens.alike(person, members[0])
  Huddle { members }
}

// Counting people in one huddle after another gives the same total as counting them in the crowd.
pub proof fn count_huddle_by_huddle(people: [Person], lens: Lens, counts: fn(Person) -> Bool) {
  claim gather(people, lens).sum(huddle => huddle.members.count(counts)) == people.count(counts)

  huddles = gather(people, lens)
  prove every person in people {
    huddles.count(huddle => lens.alike(huddle.first(), person)) == 1
  }

  sum_by_rows_or_columns(
    huddles,
    people,
    (huddle, person) => Int(lens.alike(huddle.first(), person) and counts(person)),
    huddle => huddle.members.count(counts),
    person => Int(counts(person)),
  )
}

pub spec fn members_of_small_huddles(huddles: [Huddle], goal: Int) -> Int {
  huddles.sum(huddle => if huddle.members.size < goal { huddle.members.size } else { 0 })
}

// Returns how many people are in a huddle of fewer than `goal`.
pub fn count_exposed(people: [Person], lens: Lens, goal: Int) -> Int {
  claim (result == 0) == every huddle in gather(people, lens) { huddle.size() >= goal }
  claim result == members_of_small_huddles(gather(people, lens), goal)

  proof count_huddle_by_huddle(
    people,
    lens,
    person => count_lookalikes(people, lens, person) < goal,
  )
  proof lookalikes_are_the_huddle(people, lens)
  prove every huddle in gather(people, lens) {
    huddle.members.count(person => count_lookalikes(people, lens, person) < goal)
      == if huddle.size() < goal { huddle.size() } else { 0 }
  }

  people.count(person => count_lookalikes(people, lens, person) < goal)
}

// The count includes the person themselves.
pub fn count_lookalikes(people: [Person], lens: Lens, person: Person) -> Int {
  people.count(other => lens.alike(person, other))
}

// The records and a followed person's card count lookalikes, where the floor draws huddles.
pub proof fn lookalikes_are_the_huddle(people: [Person], lens: Lens) {
  claim every huddle in gather(people, lens) {
    every person in huddle.members {
      count_lookalikes(people, lens, person) == huddle.members.size
    }
  } by {
    lookalikes_have_equal_company(people, lens, huddle.first(), person)
  }
}

proof fn lookalikes_have_equal_company(people: [Person], lens: Lens, a: Person, b: Person) {
  require lens.alike(a, b)
  claim count_lookalikes(people, lens, a) == count_lookalikes(people, lens, b)
}

pub proof fn revealing_never_joins_huddles(people: [Person], fewer: Lens, more: Lens) {
  require more.blur == fewer.blur and every fact in fewer.visible { more.visible.has(fact) }
  claim every huddle in gather(people, more) {
    any earlier in gather(people, fewer) {
      every person in huddle.members { earlier.members.has(person) }
    }
  }

  prove every huddle in gather(people, more) {
    every person in huddle.members { people.has(person) and fewer.alike(huddle.first(), person) }
  }

  prove every huddle in gather(people, more) {
    any earlier in gather(people, fewer) { earlier.members.has(huddle.first()) }
  }
}

// These two are for a blur that's any number of moves further on, as the planner's proofs need.
// brief.stet has the same two for a single move, which is what a press makes.
pub proof fn blurrier_never_splits_a_huddle(people: [Person], lens: Lens, blurrier: Lens) {
  require blurrier.visible == lens.visible and blurrier.blur.covers(lens.blur)
  claim every huddle in gather(people, lens) {
    any wider in gather(people, blurrier) {
      every person in huddle.members { wider.members.has(person) }
    }
  }

  prove every huddle in gather(people, lens) {
    every person in huddle.members {
      people.has(person) and blurrier.alike(huddle.first(), person)
    }
  }

  prove every huddle in gather(people, lens) {
    any wider in gather(people, blurrier) { wider.members.has(huddle.first()) }
  }
}

pub proof fn blurrier_never_takes_company_away(
  people: [Person],
  lens: Lens,
  blurrier: Lens,
  person: Person,
) {
  require blurrier.visible == lens.visible and blurrier.blur.covers(lens.blur)
  claim count_lookalikes(people, blurrier, person) >= count_lookalikes(people, lens, person)
}

pub proof fn same_view_same_huddles(people: [Person], one: Lens, other: Lens, goal: Int) {
  require one.has_same_view(other)
  claim every huddle in gather(people, one) { gather(people, other).has(huddle) }
  claim count_exposed(people, one, goal) == count_exposed(people, other, goal)

  prove every a: Person {
    every b: Person { one.alike(a, b) == other.alike(a, b) }
  }

  prove every a: Person {
    people.filter(b => one.alike(a, b)) == people.filter(b => other.alike(a, b))
  }

  prove every a: Person {
    count_lookalikes(people, one, a) == count_lookalikes(people, other, a)
  }

  prove every huddle in gather(people, one) { people.has(huddle.first()) }
  prove every huddle in gather(people, one) {
    any twin in gather(people, other) { twin.members.has(huddle.first()) }
  }

  prove every huddle in gather(people, one) {
    every twin in gather(people, other) {
      if twin.members.has(huddle.first()) { twin.members == huddle.members }
    }
  }
}
