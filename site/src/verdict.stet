// The headline over the crowd.
import ./puzzle { Outcome }
import ./wording

pub type Tone = calm | alarmed
pub data Verdict { tone: Tone, headline: Text, detail: Text }

fn are(count: Int) -> Str {
  if count == 1 { "is" } else { "are" }
}

// While the facts are being revealed there's no goal yet, so this only says who's alone.
pub fn on_revealing(outcome: Outcome) -> Verdict {
  total = outcome.people.size
  if outcome.lens.visible.is_empty() {
    return Verdict {
      tone: :calm,
      headline: "{total} people, one cozy crowd",
      detail: "With no facts showing, nobody stands out. Switch one on.",
    }
  }

  facts = wording.list_of(outcome.lens.visible.map(fact => "{fact.name}"), "and")
  detail = "Sorting by {facts} makes {outcome.huddles.size.with_noun("huddle", "huddles")}."
  match outcome.count_alone() {
    0 => Verdict { tone: :calm, headline: "Nobody is alone yet", detail }
    alone => Verdict { tone: :alarmed, headline: "{alone} of {total} {are(alone)} alone", detail }
  }
}
