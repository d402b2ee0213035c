import ./examples { five_people }

fn meter(visible: List<Fact>, blurred: Blur) -> Text {
  percent(lost(five_people(), Lens { visible, blur: blurred }))
}

// Of the ten pairs, seven differ in their pets, six in their neighborhoods and all in their ages.
test "the loss is the share of differences that are hidden, rounded up" {
  cat_or_fish = Blur.exact().after(:combine(:pet, 1, 2))
  expect meter([:pet], cat_or_fish) == "14.3%"
  expect meter([:pet, :neighborhood], cat_or_fish) == "7.7%"
  expect meter([:pet, :neighborhood, :age], cat_or_fish) == "4.4%"
  expect meter([:pet], Blur.exact().after(:combine(:pet, 0, 1))) == "42.9%"
  expect meter([:pet], cat_or_fish.after(:combine(:pet, 0, 1))) == "100.0%"
  expect meter([:age], Blur.exact().after(:widen_ages).after(:widen_ages)) == "30.0%"
}

test "it costs nothing to blur a hidden fact, or a value that nobody has" {
  expect meter([:pet], Blur.exact().after(:widen_ages)) == "0.0%"
  expect meter([:pet], Blur.exact().after(:combine(:pet, 0, 5))) == "0.0%"
}

test "nothing is lost when there were no differences to begin with" {
  expect meter([], Blur.exact()) == "0.0%"
  expect meter([:hobby], Blur.exact().after(:combine(:hobby, 0, 1))) == "0.0%"
}

test "every share is written as its percentage" {
  for share in 0..=1000 {
    expect percent(share) == "{(F64(share) / 10.0).to_fixed(1)}%"
  }
}
