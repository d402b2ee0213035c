// The page never claims anonymity. This reads its source and not its screen, so that it also sees
// tooltips, labels, rare branches and files that are added later.

const sources: [(Str, Str)] = embed "../src/"
const shell: Str = embed "../index.html"
const styles: Str = embed "../style.css"

const risky_words: List<Text> = [
  "anonym", "guarantee", "safe", "secure", "privat", "privacy", "protect", "identif", "traceable",
  "invisible", "nobody can", "no one can", "can't be", "cannot be",
]

// Add a sentence here only if it promises nothing.
const disclaimers: List<Text> = [
  "It doesn't guarantee anonymity.",
  "-anonymity. Despite the name, it doesn't guarantee anonymity.",
  "That's luck, and no guarantee.",
]

fn risky_lines(source: Str) -> List<Text> {
  var found = List<Text>()
  for line in source.lines() {
    // Neither a comment nor verdict.stet's own search for such words is ever shown.
    if line.trim().starts_with("//") or line.trim().starts_with("or text.contains(") { continue }
    var rest = "{line}"
    for disclaimer in disclaimers { rest = rest.replace(disclaimer, "") }
    if risky_words.any(word => rest.lower_ascii().contains(word)) { found.push(line.trim()) }
  }

  found
}

test "the page speaks of anonymity or safety only to disclaim it" {
  expect sources.any(((name, _)) => name == "appendix.stet")
  expect sources.any(((name, _)) => name == "stage.css")
  for (name, source) in sources {
    if not name.ends_with(".tests") { expect risky_lines(source) == [] }
  }

  expect risky_lines(shell) == [] and risky_lines(styles) == []
}

test "a promise is noticed, even beside a disclaimer" {
  promise = each(`"Everyone is anonymous"`, `"Safe! It doesn't guarantee anonymity."`)
  expect risky_lines(promise) == [promise]
}
