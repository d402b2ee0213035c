import ./examples { banded_answer }

test "links are found in order, among any words and marks" {
  (ada, ben) = (banded_answer("Ada", [32]), banded_answer("Ben", [41]))
  (one, other) = ("https://a.test/x/?handin={ada.code()}", "b.test/?handin={ben.code()}")
  expect find_answers("({other}) and {one}.Next, <{other}>{one}{other}")
    == [ben, ada, ben, ada, ben]
  expect find_answers("{one[..one.size - 1]}\n{other} /?handin") == [none, some(ben), none]
  expect find_answers("").is_empty()
  expect find_answers("handin? a.test/?lesson=1-12-3-age c.test/?answer=42").is_empty()
}
