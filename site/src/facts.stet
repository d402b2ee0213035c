// The four facts that are known about everyone, and the values that each can have.

pub const youngest_age = 20
pub const age_count = 40
pub const category_count = 6

// A fact's values are numbered from 0. For ages, that counts up from the youngest.
pub table Fact | title: Str     | plural: Str     | value_count: Int {
  neighborhood | "Neighborhood" | "neighborhoods" | category_count
  pet          | "Pet"          | "pets"          | category_count
  hobby        | "Hobby"        | "hobbies"       | category_count
  age          | "Age"          | "ages"          | age_count
}

data Category { name: Text, emoji: Text }

const neighborhoods = [
  Category { name: "Harbor", emoji: "⚓" },
  Category { name: "Old Town", emoji: "🏰" },
  Category { name: "Station", emoji: "🚂" },
  Category { name: "Orchard", emoji: "🍎" },
  Category { name: "Meadow", emoji: "🌻" },
  Category { name: "Pines", emoji: "🌲" },
]

const pets = [
  Category { name: "Dog", emoji: "🐶" },
  Category { name: "Cat", emoji: "🐱" },
  Category { name: "Fish", emoji: "🐟" },
  Category { name: "Rabbit", emoji: "🐰" },
  Category { name: "Parrot", emoji: "🦜" },
  Category { name: "Turtle", emoji: "🐢" },
]

const hobbies = [
  Category { name: "Soccer", emoji: "⚽" },
  Category { name: "Guitar", emoji: "🎸" },
  Category { name: "Baking", emoji: "🥐" },
  Category { name: "Painting", emoji: "🎨" },
  Category { name: "Knitting", emoji: "🧶" },
  Category { name: "Bowling", emoji: "🎳" },
]

// Ages aren't categories, so this is none for them.
fn Fact.category(self, value: Int) -> Category? {
  match self {
    :neighborhood => neighborhoods[value]
    :pet => pets[value]
    :hobby => hobbies[value]
    :age => none
  }
}

pub fn Fact.value_name(self, value: Int) -> Text {
  @category(value)?.name else "{youngest_age + value}"
}

pub fn Fact.emoji(self, value: Int) -> Text { @category(value)?.emoji else "" }

expect Fact.pet.value_name(5) == "Turtle" and Fact.pet.emoji(5) == "🐢"
expect Fact.age.value_name(0) == "20" and Fact.age.value_name(age_count - 1) == "59"
