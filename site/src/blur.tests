test "combining two categories brings their whole groups together, in that fact alone" {
  blur = Blur.exact().after(:combine(:pet, 4, 1)).after(:combine(:pet, 3, 5))
  expect blur.grouping(:pet).leaders == [0, 1, 2, 3, 1, 3]
  expect blur.after(:combine(:pet, 5, 4)).grouping(:pet).group_of(3) == [1, 3, 4, 5]
  expect Fact.all.filter(fact => not blur.grouping(fact).is_exact()) == [Fact.pet]
}

test "ages widen to 5, 10, 20 and then all 40 years" {
  var blur = Blur.exact()
  for years in [5, 10, 20, 40, 40] {
    blur = blur.after(:widen_ages)
    expect blur.ages.leaders == List.filled_by(40, age => age / years * years)
  }

  expect blur.ages.is_one_group()
}

test "uneven bands pair up, and an odd one out stays as it is" {
  halves = Blur.exact().after(:widen_ages).after(:widen_ages).after(:widen_ages)
  uneven = halves.sharpened(:age, 7)
  expect uneven.ages.groups() == [0, 7, 20]
  expect uneven.after(:widen_ages).ages.groups() == [0, 20]
  expect uneven.after(:combine(:age, 19, 20)).ages.groups() == [0, 7]
}

test "the rest of a group stay together when one leaves, even if it led them" {
  blur = Blur.exact().after(:combine(:hobby, 1, 3)).after(:combine(:hobby, 3, 4))
  expect blur.sharpened(:hobby, 1).hobbies.leaders == [0, 1, 2, 3, 3, 5]
  expect blur.sharpened(:hobby, 3).hobbies.leaders == [0, 1, 2, 3, 1, 5]
  expect blur.sharpened(:hobby, 5) == blur
}
