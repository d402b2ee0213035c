// The rules of the brief in SPEC.md, each under its own words. The rest of the page's claims are
// beside the code that they're about.
import ./blur { Blur, Move }
import ./chapters { Chapter }
import ./crowd { Person }
import ./huddles { Lens, count_lookalikes, gather }
import ./leaks { Leak }
import ./puzzle { Puzzle }
import ./verdict { Verdict }

// "People share a huddle exactly when all their visible facts match."
pub proof fn people_share_a_huddle_exactly_when_their_visible_facts_match(
  people: [Person],
  lens: Lens,
  a: Person,
  b: Person,
) {
  require people.has(a) and people.has(b)

  spec share_a_huddle = any huddle in gather(people, lens) {
    huddle.members.has(a) and huddle.members.has(b)
  }

  claim share_a_huddle == every fact in lens.visible {
    lens.blur.grouping(fact).together(a.value(fact), b.value(fact))
  }
}

// "Blurring a fact never splits a huddle."
//
// This and the next are about the moves that the page and a student really make. Their `blurrier_`
// twins in huddles.stet cover many moves at once, but don't show that a move makes a blur blurrier.
pub proof fn blurring_never_splits_a_huddle(people: [Person], lens: Lens, move: Move) {
  require move.is_legal()
  claim every huddle in gather(people, lens) {
    any wider in gather(people, Lens { ..lens, blur: lens.blur.after(move) }) {
      every person in huddle.members { wider.members.has(person) }
    }
  }

  huddles.blurrier_never_splits_a_huddle(people, lens, Lens { ..lens, blur: lens.blur.after(move) })
}

// This is the harm, from the crowd's side: blurring never leaves anyone with less company.
pub proof fn blurring_never_takes_company_away(
  people: [Person],
  lens: Lens,
  move: Move,
  person: Person,
) {
  require move.is_legal()
  claim count_lookalikes(people, Lens { ..lens, blur: lens.blur.after(move) }, person)
    >= count_lookalikes(people, lens, person)
}

// "The page declares success only when every huddle meets the chosen size…"
//
// This goes all the way from what the teacher chose to what the headline says.
pub proof fn success_is_declared_only_when_every_huddle_meets_the_chosen_size(
  chapter: Chapter,
  chosen: Puzzle,
  blurred: Blur,
  leak: Leak,
) {
  spec is_met = every huddle in gather(chosen.people, chosen.lens(blurred)) {
    huddle.size() >= chosen.goal
  }

  claim if chapter.outcome(chosen, blurred) returns shown {
    if chapter.judge(shown, leak) returns said {
      (said.tone == :success) == (is_met and chapter is :blurring | :by_hand | :comparing)
    }
  }
}

// "…and it never claims that this guarantees anonymity."
//
// This is for the headline and the line under it. It follows from the claims on Verdict, and spells
// the caveat out for the same reason that they do. promises.tests searches the page's other words.
pub proof fn a_verdict_only_ever_denies_the_promise(said: Verdict) {
  claim not said.headline.contains("nonym")
  claim if said.tone == :success or said.detail.contains("nonym") {
    said.detail.ends_with("It doesn't guarantee anonymity.")
  }
}
