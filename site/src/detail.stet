// Measures how much detail a blur has cost. Two people who differ in one visible fact make one
// difference, and the loss is the share of all those differences that can no longer be seen.
import ./blur { Blur }
import ./crowd { Person }
import ./facts { Fact }
import ./huddles { Lens }
import ./pairs { both_sides_count_double, differ, differing_pairs, hidden_pairs, seem_equal }

// A share in tenths of a percent. Scores are compared just as they're shown, so two that look the
// same are a tie.
pub type Share = Int where 0 <= it <= 1000

pub fn percent(share: Share) -> Text { "{share / 10}.{share % 10}%" }

// This rounds up, so that the meter only reads 0 when nothing at all is lost.
pub fn lost(people: [Person], lens: Lens) -> Share {
  spec all_hidden = lens.visible.sum(fact => hidden_pairs(people, fact, lens.blur))
  spec all_differences = lens.visible.sum(fact => differing_pairs(people, fact))
  claim if all_differences == 0 {
    result == 0
  } else {
    (result - 1) * all_differences < all_hidden * 1000 <= result * all_differences
  }

  total = lens.visible.sum(fact => count_differences(people, fact))
  hidden = lens.visible.sum(fact => count_hidden(people, fact, lens.blur))
  prove total == 2 * all_differences and hidden == 2 * all_hidden
  if total == 0 { 0 } else { (hidden * 1000).ceil_div(total) }
}

// Each pair is counted from both sides, here and below, which leaves the share as it is.
fn count_differences(people: [Person], fact: Fact) -> Int {
  claim result == 2 * differing_pairs(people, fact)

  proof both_sides_count_double(people, (a, b) => differ(a, b, fact))
  prove every a in people {
    people.count(b => a.value(fact) != b.value(fact)) == people.count(b => differ(a, b, fact))
  }

  people.sum(a => people.count(b => a.value(fact) != b.value(fact)))
}

pub fn count_hidden(people: [Person], fact: Fact, blurred: Blur) -> Int {
  claim result == 2 * hidden_pairs(people, fact, blurred)
  claim result <= people.size * people.size

  proof both_sides_count_double(
    people,
    (a, b) => differ(a, b, fact) and seem_equal(a, b, fact, blurred),
  )
  prove every a in people {
    people.count(b => hides(blurred, fact, a, b))
      == people.count(b => differ(a, b, fact) and seem_equal(a, b, fact, blurred))
  }

  people.sum(a => people.count(b => hides(blurred, fact, a, b)))
}

fn hides(blurred: Blur, fact: Fact, a: Person, b: Person) -> Bool {
  a.value(fact) != b.value(fact) and blurred.grouping(fact).together(a.value(fact), b.value(fact))
}

pub proof fn exact_facts_lose_nothing(people: [Person], visible: List<Fact>) {
  claim lost(people, Lens { visible, blur: Blur.exact() }) == 0

  exact = Blur.exact()
  prove every fact in visible { hidden_pairs(people, fact, exact) == 0 }
}

// This is the harm: being told that nothing is lost, when two people can no longer be told apart.
pub proof fn any_loss_shows(people: [Person], lens: Lens, fact: Fact, one: Person, other: Person) {
  require lens.visible.has(fact) and people.has(one) and people.has(other)
  require differ(one, other, fact) and seem_equal(one, other, fact, lens.blur)
  claim if lost(people, lens) returns share { share > 0 }

  both_sides_count_double(
    people,
    (a, b) => differ(a, b, fact) and seem_equal(a, b, fact, lens.blur),
  )
  prove hidden_pairs(people, fact, lens.blur) > 0
}

pub proof fn blurring_never_lowers_the_meter(people: [Person], lens: Lens, blurrier: Blur) {
  require blurrier.covers(lens.blur)
  claim if lost(people, lens) returns earlier {
    if lost(people, Lens { ..lens, blur: blurrier }) returns later { later >= earlier }
  }

  prove every fact in lens.visible {
    hidden_pairs(people, fact, blurrier) >= hidden_pairs(people, fact, lens.blur)
  } by {
    pairs.blurring_hides_no_fewer(people, fact, lens.blur, blurrier)
  }
}

pub proof fn same_view_same_loss(people: [Person], one: Lens, other: Lens) {
  require one.has_same_view(other)
  claim if lost(people, one) returns share {
    if lost(people, other) returns same { same == share }
  }

  prove every fact in one.visible {
    count_hidden(people, fact, one.blur) == count_hidden(people, fact, other.blur)
  }
}
