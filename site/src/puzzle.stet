// The problem that the teacher sets, and how a blur fares at it.
import ./blur { Blur }
import ./crowd { Person, largest_crowd }
import ./detail { Share }
import ./facts { Fact }
import ./huddles { Huddle, Lens, count_exposed, gather, members_of_small_huddles }

pub const smallest_goal = 2
pub const largest_goal = 20

// How many people every huddle should have. The page's plan works through every one of these,
// though a teacher is offered only some.
pub type Goal = Int where smallest_goal <= it <= largest_goal

pub data Puzzle { people: List<Person>, visible: List<Fact>, goal: Goal }
  where goal <= people.size <= largest_crowd

pub fn Puzzle.lens(self, blurred: Blur) -> Lens { Lens { visible: @visible, blur: blurred } }

// The page draws its huddles, its verdict and its meter from one of these, so they always agree.
pub type Outcome {
  pub readonly people: List<Person>,
  pub readonly goal: Goal,
  pub readonly lens: Lens,
  pub readonly huddles: List<Huddle>,
  pub readonly exposed: Int,
  pub readonly lost: Share,
}
  claim @huddles == gather(@people, @lens)
  claim (@exposed == 0) == every huddle in @huddles { huddle.size() >= @goal }
  claim @exposed == members_of_small_huddles(@huddles, @goal)

pub fn Puzzle.outcome(self, blurred: Blur) -> Outcome {
  claim result.people == @people and result.goal == @goal
  claim result.lens == Lens { visible: @visible, blur: blurred }
  claim result.lost == detail.lost(@people, result.lens)

  lens = @lens(blurred)
  Outcome {
    people: @people,
    goal: @goal,
    lens,
    huddles: gather(@people, lens),
    exposed: count_exposed(@people, lens, @goal),
    lost: detail.lost(@people, lens),
  }
}

pub fn Outcome.is_success(self) -> Bool {
  claim result == every huddle in @huddles { huddle.size() >= @goal }

  // This is the harm: being told that all is well while the visible facts fit you and nobody else.
  claim if result {
    every person in @people { @people.count(other => @lens.alike(person, other)) > 1 }
  }

  prove (@exposed == 0) == (count_exposed(@people, @lens, @goal) == 0)
  @exposed == 0
}

// The facts that are switched off play no part.
pub fn Outcome.shows_blur(self, other: Blur) -> Bool {
  claim result == every fact in @lens.visible { @lens.blur.grouping(fact) == other.grouping(fact) }

  @lens.visible.all(fact => @lens.blur.grouping(fact) == other.grouping(fact))
}

pub fn Outcome.count_alone(self) -> Int {
  claim result == members_of_small_huddles(@huddles, 2)

  @huddles.count(huddle => huddle.size() == 1)
}
