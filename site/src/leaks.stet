// Two ways to learn about someone even though they have company.
import ./crowd { Person }
import ./huddles { Huddle }

pub table Leak | title: Str                        | story: Str {
  sweater      | "A neighbor knows one more thing" | "She knows which huddle you're in, and she's seen your sweater. If nobody else there has that color, she's found you."
  secret       | "A huddle shares a secret"        | "Say the records also tell who likes pineapple on pizza. If your whole huddle agrees, nobody has to find you to learn your answer."
}

// What each story says, in terms of the other people in the huddle who could be mistaken for you.
pub spec fn Leak.finds(self, members: [Person], place: Int) -> Bool {
  match self {
    :sweater => not any i, other in members {
      i != place and other.looks.sweater == members[place].looks.sweater
    }
    :secret => not ((any fan in members { fan.likes_pineapple })
      and any other in members { not other.likes_pineapple })
  }
}

pub fn Leak.gives_away(self, person: Person, huddle: Huddle) -> Bool {
  claim every place, member in huddle.members {
    if member == person { result == @finds(huddle.members, place) }
  }

  match self {
    :sweater => huddle.members.count(other => other.looks.sweater == person.looks.sweater) == 1
    :secret => huddle.members.all(other => other.likes_pineapple == person.likes_pineapple)
  }
}

pub spec fn Leak.count_given_away(self, huddles: [Huddle]) -> Int {
  huddles.sum(huddle => huddle.members.count(person => @gives_away(person, huddle)))
}

// Returns the ids of the people who are given away.
pub fn Leak.victims(self, huddles: [Huddle]) -> List<Int> {
  claim result.size == @count_given_away(huddles)
  claim every id: Int {
    result.has(id) == any huddle in huddles {
      any person in huddle.members { person.id == id and @gives_away(person, huddle) }
    }
  }

  huddles.flat_map(huddle => {
    huddle.members.filter(person => @gives_away(person, huddle)).map(person => person.id)
  })
}
