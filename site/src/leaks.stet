// Two ways to learn about someone even though they have company.
import ./crowd { Person }
import ./huddles { Huddle }

pub table Leak | title: Str                        | story: Str {
  sweater      | "A neighbor knows one more thing" | "She knows which huddle you're in, and she's seen your sweater. If nobody else there has that color, she's found you."
  secret       | "A huddle shares a secret"        | "Say the records also tell who likes pineapple on pizza. If your whole huddle agrees, nobody has to find you to learn your answer."
}

pub fn Leak.gives_away(self, person: Person, huddle: Huddle) -> Bool {
  match self {
    :sweater => huddle.members.count(other => other.looks.sweater == person.looks.sweater) == 1
    :secret => huddle.members.all(other => other.likes_pineapple == person.likes_pineapple)
  }
}

// Returns the ids of the people who are given away.
pub fn Leak.victims(self, huddles: [Huddle]) -> List<Int> {
  huddles.flat_map(huddle => {
    huddle.members.filter(person => @gives_away(person, huddle)).map(person => person.id)
  })
}
