// The headline over the crowd.
import ./huddles { members_of_small_huddles }
import ./leaks { Leak }
import ./puzzle { Outcome }
import ./wording

const caveat = "That makes people harder to pick out. It doesn't guarantee anonymity."

pub type Tone = calm | alarmed | success

// Only this file can make one, and each that it makes has to keep these rules. They spell the
// caveat out on purpose, since a claim that named the constant would still hold if that became a
// promise.
pub type Verdict { pub readonly tone: Tone, pub readonly headline: Text, pub readonly detail: Text }
  claim if @tone == :success { @detail.ends_with("It doesn't guarantee anonymity.") }
  claim not might_reassure(@headline)
  claim if @detail.contains("nonym") {
    @detail == "That makes people harder to pick out. It doesn't guarantee anonymity."
  }

// Each word is spelled so that a capital doesn't get it past.
spec fn might_reassure(text: Str) -> Bool {
  text.contains("nonym")
    or text.contains("safe")
    or text.contains("Safe")
    or text.contains("rivate")
    or text.contains("rotect")
}

fn are(count: Int) -> Str {
  if count == 1 { "is" } else { "are" }
}

// While the facts are being revealed there's no goal yet, so this only says who's alone.
pub fn on_revealing(outcome: Outcome) -> Verdict {
  spec loners = outcome.huddles.count(huddle => huddle.members.size == 1)
  claim result.tone != :success
  claim if not outcome.lens.visible.is_empty() {
    if loners == 0 {
      result.headline == "Nobody is alone yet"
    } else {
      result.tone == :alarmed and result.headline.starts_with("{loners} of {outcome.people.size} ")
    }
  }

  total = outcome.people.size
  if outcome.lens.visible.is_empty() {
    return Verdict {
      tone: :calm,
      headline: "{total} people, one cozy crowd",
      detail: "With no facts showing, nobody stands out. Switch one on.",
    }
  }

  detail = describe_sorting(outcome)
  match outcome.count_alone() {
    0 => Verdict { tone: :calm, headline: "Nobody is alone yet", detail }
    alone => Verdict { tone: :alarmed, headline: "{alone} of {total} {are(alone)} alone", detail }
  }
}

fn describe_sorting(outcome: Outcome) -> Text {
  claim not result.contains("nonym")

  facts = wording.list_of(outcome.lens.visible.map(fact => "{fact.name}"), "and")
  "Sorting by {facts} makes {outcome.huddles.size.with_noun("huddle", "huddles")}."
}

// This is the only place where success is declared, and it never is without the caveat.
pub fn on_blurring(outcome: Outcome) -> Verdict {
  claim (result.tone == :success)
    == every huddle in outcome.huddles { huddle.size() >= outcome.goal }

  spec short = members_of_small_huddles(outcome.huddles, outcome.goal)
  claim if result.tone == :success {
    result.headline.ends_with(", {outcome.goal} or more to a huddle")
  } else {
    result.tone == :alarmed and result.headline.starts_with("{short} of {outcome.people.size} ")
  }

  if outcome.is_success() {
    headline = "Everyone has company, {outcome.goal} or more to a huddle"
    return Verdict { tone: :success, headline, detail: caveat }
  }

  need = if outcome.exposed == 1 { "needs" } else { "need" }
  headline = "{outcome.exposed} of {outcome.people.size} still {need} more company"
  Verdict { tone: :alarmed, headline, detail: describe_exposed(outcome) }
}

fn describe_exposed(outcome: Outcome) -> Text {
  spec loners = members_of_small_huddles(outcome.huddles, 2)
  spec others = members_of_small_huddles(outcome.huddles, outcome.goal) - loners
  claim not result.contains("nonym")
  claim if loners > 0 {
    result.starts_with("{loners} {if loners == 1 { "is" } else { "are" }} alone")
  }

  claim if others > 0 {
    result.ends_with("{others} are in huddles of fewer than {outcome.goal}.")
  }

  alone = outcome.count_alone()
  uneasy = outcome.exposed - alone
  var parts = List<Text>()
  if alone > 0 { parts.push("{alone} {are(alone)} alone") }
  if uneasy > 0 {
    parts.push("{uneasy} are in huddles of fewer than {outcome.goal}")
  }

  "{parts.join(", and ")}."
}

// A leak that finds nobody is put down to luck, and never called a success.
pub fn on_leaking(outcome: Outcome, leak: Leak) -> Verdict {
  spec found = leak.count_given_away(outcome.huddles)
  claim result.tone != :success
  claim (result.tone == :alarmed) == (found > 0)
  claim if found == 0 {
    result.detail.starts_with("That's luck, and no guarantee.")
  } else if leak == :sweater {
    result.headline.starts_with("{found} of {outcome.people.size} ")
  } else {
    result.headline.ends_with(" {found} of {outcome.people.size}")
  }

  count = leak.victims(outcome.huddles).size
  if count == 0 {
    return Verdict {
      tone: :calm,
      headline: "This leak misses, this time",
      detail: "That's luck, and no guarantee. Another clue or another secret could still get through.",
    }
  }

  match leak {
    :sweater => Verdict {
      tone: :alarmed,
      headline: "{count} of {outcome.people.size} can still be picked out",
      detail: "Nobody else in their huddle has a sweater of that color.",
    }
    :secret => Verdict {
      tone: :alarmed,
      headline: "The secret is out for {count} of {outcome.people.size}",
      detail: "Everyone in their huddle gave the same answer, 🍍 for yes or 🚫 for no.",
    }
  }
}
