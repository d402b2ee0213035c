import ./crowd { CrowdNumber }
import ./examples { Change, blur_from, five_people }

fn names(visible: List<Fact>, blurred: Blur = Blur.exact()) -> List<Text> {
  huddles = gather(five_people(), Lens { visible, blur: blurred })
  huddles.map(huddle => huddle.members.map(person => person.name).join(" "))
}

test "each visible fact splits the crowd, and a hidden one doesn't" {
  expect names([]) == ["Ann Bo Cy Di Ed"]
  expect names([:hobby]) == ["Ann Bo Cy Di Ed"]
  expect names([:pet]) == ["Ann Bo Di", "Cy", "Ed"]
  expect names([:neighborhood, :pet]) == ["Ann Bo", "Cy", "Di", "Ed"]
  expect names([:age]) == ["Ann", "Bo", "Cy", "Di", "Ed"]
}

test "blurring joins huddles, but not across the edge of a band" {
  five_years = Blur.exact().after(:widen_ages)
  expect names([:age], blurred: five_years) == ["Ann Bo", "Cy", "Di", "Ed"]
  expect names([:age], blurred: five_years.after(:widen_ages)) == ["Ann Bo Cy", "Di", "Ed"]
  expect names([:pet], blurred: Blur.exact().after(:combine(:pet, 1, 2))) == ["Ann Bo Di", "Cy Ed"]
}

test "a huddle of just the chosen size is large enough" {
  lens = Lens { visible: [:neighborhood], blur: Blur.exact() }
  expect [2, 3, 4].map(goal => count_exposed(five_people(), lens, goal)) == [0, 2, 5]
}

test "the exposed are the members of the small huddles" (
  number: CrowdNumber,
  visible: List<Fact>,
  changes: List<Change>,
) {
  people = crowd.invent(number, 24)
  lens = Lens { visible, blur: blur_from(changes) }
  small = gather(people, lens).filter(huddle => huddle.size() < 3)
  expect count_exposed(people, lens, 3) == small.sum(huddle => huddle.size())
}
