// Puts blurred facts into words.
import ./blur { Blur, Move }
import ./crowd { Person }
import ./facts { Fact }
import ./huddles { Huddle, Lens }

// Gives "Cat", "Cat or Fish" or "Dog, Cat or Fish".
pub fn list_of(words: [Text], conjunction: Str) -> Text {
  if words.size < 2 { return words.join("") }
  "{words[..words.size - 1].join(", ")} {conjunction} {words[words.size - 1]}"
}

// What's shown in place of a value, such as "Cat or Fish" or "20–29".
pub fn blurred_value(blurred: Blur, fact: Fact, value: Int) -> Text {
  names = blurred.grouping(fact).group_of(value).map(other => fact.value_name(other))
  if names.size == fact.value_count { return "Any {fact.name}" }
  if fact == :age and names.size > 1 { return "{names[0]}–{names[names.size - 1]}" }
  list_of(names, "or")
}

fn group_emoji(blurred: Blur, fact: Fact, value: Int) -> Text {
  blurred.grouping(fact).group_of(value).map(other => fact.emoji(other)).join("")
}

pub fn legend(blurred: Blur, fact: Fact, value: Int) -> Text {
  "{group_emoji(blurred, fact, value)} {blurred_value(blurred, fact, value)}".trim()
}

// Describes one of the page's moves, given the blur that it led to.
pub fn describe_move(move: Move, blurred: Blur) -> Text {
  match move {
    :widen_ages => "Age bands widen to {blurred.grouping(:age).group_of(0).size} years."
    :combine(fact, value, _) => "The two rarest groups of {fact.plural} are combined into “{blurred_value(blurred, fact, value)}”."
  }
}

pub fn people(count: Int) -> Text { count.with_noun("person", "people") }

pub fn describe_huddle(huddle: Huddle, lens: Lens) -> Text {
  who = if huddle.size() == 1 { "{huddle.first().name}, alone" } else { people(huddle.size()) }
  shared = lens.visible.map(fact => blurred_value(lens.blur, fact, huddle.first().value(fact)))
  if shared.is_empty() { who } else { "{who}: {shared.join("; ")}" }
}

// One of the short labels under a huddle.
pub data Tag { key fact: Fact, emoji: Text, words: Text }

// A fact that's been blurred away says nothing, so it gets no tag. With `is_brief`, a category has
// just its emoji.
pub fn tags(person: Person, lens: Lens, is_brief: Bool) -> List<Tag> {
  telling = lens.visible.filter(fact => not lens.blur.grouping(fact).is_one_group())
  telling.map(fact => {
    group = lens.blur.grouping(fact).group_of(person.value(fact))
    has_words = fact == :age or (group.size == 1 and not is_brief)
    words = if has_words { blurred_value(lens.blur, fact, person.value(fact)) } else { "" }
    Tag { fact, emoji: group_emoji(lens.blur, fact, person.value(fact)), words }
  })
}
