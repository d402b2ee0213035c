import ./examples { five_people }

test "a blurred value names everything in its group" {
  var pets = Blur.exact()
  var said = List<Text>()
  for value in 1..6 {
    pets = pets.after(:combine(:pet, 0, value))
    said.push(blurred_value(pets, :pet, 1))
  }

  expect said[..2] == ["Dog or Cat", "Dog, Cat or Fish"] and said[4] == "Any pet"
  expect blurred_value(Blur.exact(), :age, 9) == "29"
  expect blurred_value(Blur.exact().after(:widen_ages), :age, 9) == "25–29"
}

test "tags show what a huddle shares, and no more" {
  blurred = Blur.exact().after(:combine(:pet, 1, 2)).after(:widen_ages)
  lens = Lens { visible: [:neighborhood, :pet, :age], blur: blurred }
  cy = five_people()[2]
  expect tags(cy, lens, false).map(tag => tag.emoji + tag.words) == ["⚓Harbor", "🐱🐟", "25–29"]
  expect tags(cy, lens, true).map(tag => tag.emoji + tag.words) == ["⚓", "🐱🐟", "25–29"]
}
