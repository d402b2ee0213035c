// Measures how much detail a blur has cost. Two people who differ in one visible fact make one
// difference, and the loss is the share of all those differences that can no longer be seen.
import ./blur { Blur }
import ./crowd { Person }
import ./facts { Fact }
import ./huddles { Lens }

// A share in tenths of a percent. Scores are compared just as they're shown, so two that look the
// same are a tie.
pub type Share = Int where 0 <= it <= 1000

pub fn percent(share: Share) -> Text { "{share / 10}.{share % 10}%" }

// This rounds up, so that the meter only reads 0 when nothing at all is lost.
pub fn lost(people: [Person], lens: Lens) -> Share {
  spec all_hidden = lens.visible.sum(fact => hidden_pairs(people, fact, lens.blur))
  spec all_differences = lens.visible.sum(fact => count_differences(people, fact))
  claim if all_differences == 0 {
    result == 0
  } else {
    (result - 1) * all_differences < all_hidden * 1000 <= result * all_differences
  }

  total = lens.visible.sum(fact => count_differences(people, fact))
  hidden = lens.visible.sum(fact => count_hidden(people, fact, lens.blur))
  if total == 0 { 0 } else { (hidden * 1000).ceil_div(total) }
}

// Each pair is counted from both sides, here and below, which leaves the share as it is.
fn count_differences(people: [Person], fact: Fact) -> Int {
  people.sum(a => people.count(b => a.value(fact) != b.value(fact)))
}

pub fn count_hidden(people: [Person], fact: Fact, blurred: Blur) -> Int {
  claim result == hidden_pairs(people, fact, blurred)

  people.sum(a => people.count(b => hides(blurred, fact, a, b)))
}

fn hides(blurred: Blur, fact: Fact, a: Person, b: Person) -> Bool {
  a.value(fact) != b.value(fact) and blurred.grouping(fact).together(a.value(fact), b.value(fact))
}

pub proof fn exact_facts_lose_nothing(people: [Person], visible: List<Fact>) {
  claim lost(people, Lens { visible, blur: Blur.exact() }) == 0
}

pub proof fn blurring_never_lowers_the_meter(people: [Person], lens: Lens, blurrier: Blur) {
  require blurrier.covers(lens.blur)
  claim if lost(people, lens) returns earlier {
    if lost(people, Lens { ..lens, blur: blurrier }) returns later { later >= earlier }
  }

  prove every fact in lens.visible {
    hidden_pairs(people, fact, blurrier) >= hidden_pairs(people, fact, lens.blur)
  }
}

// This is `count_hidden` for the proofs, where a sum can't overflow.
spec fn hidden_pairs(people: [Person], fact: Fact, blurred: Blur) -> Int {
  people.sum(a => people.count(b => hides(blurred, fact, a, b)))
}
