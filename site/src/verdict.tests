import ./blur { Blur }
import ./examples { five_people }
import ./facts { Fact }
import ./puzzle { Goal, Puzzle }

// No list of words catches every promise, so each kind of verdict is read here in full.

fn sorted_by(visible: List<Fact>, goal: Goal = 2) -> Outcome {
  Puzzle { people: five_people(), visible, goal }.outcome(Blur.exact())
}

fn in_full(said: Verdict) -> Text { "{said.tone.name} | {said.headline} | {said.detail}" }

test "every word that's said while the facts are revealed" {
  expect in_full(on_revealing(sorted_by([])))
    == "calm | 5 people, one cozy crowd | With no facts showing, nobody stands out. Switch one on."
  expect in_full(on_revealing(sorted_by([:hobby])))
    == "calm | Nobody is alone yet | Sorting by hobby makes 1 huddle."
  expect in_full(on_revealing(sorted_by([:neighborhood, :pet, :hobby])))
    == "alarmed | 3 of 5 are alone | Sorting by neighborhood, pet and hobby makes 4 huddles."
}

test "every word that's said of a blur" {
  expect in_full(on_blurring(sorted_by([:neighborhood])))
    == "success | Everyone has company, 2 or more to a huddle | That makes people harder to pick out. It doesn't guarantee anonymity."
  expect in_full(on_blurring(sorted_by([:pet])))
    == "alarmed | 2 of 5 still need more company | 2 are alone."
  expect in_full(on_blurring(sorted_by([:neighborhood], goal: 3)))
    == "alarmed | 2 of 5 still need more company | 2 are in huddles of fewer than 3."
  expect in_full(on_blurring(sorted_by([:pet], goal: 4)))
    == "alarmed | 5 of 5 still need more company | 2 are alone, and 3 are in huddles of fewer than 4."
}

// All five have the same sweater and the same secret.
test "every word that's said of a leak" {
  expect in_full(on_leaking(sorted_by([:neighborhood]), :sweater))
    == "calm | This leak misses, this time | That's luck, and no guarantee. Another clue or another secret could still get through."
  expect in_full(on_leaking(sorted_by([:pet]), :sweater))
    == "alarmed | 2 of 5 can still be picked out | Nobody else in their huddle has a sweater of that color."
  expect in_full(on_leaking(sorted_by([:neighborhood]), :secret))
    == "alarmed | The secret is out for 5 of 5 | Everyone in their huddle gave the same answer, 🍍 for yes or 🚫 for no."
}
