import ./examples { Change, banded_answer, blur_from, in_order, signed }
import ./links { find_answers }

const adas_bands = "000000000000cccccccccccccccrrrrrwwwwwwww"

fn answer_from(typed: Str, given: Setup, changes: [Change]) -> Answer {
  Answer(names.judge(typed).name() else "Ada", in_order(given), blur_from(changes))
}

test "a code has the form that README.md gives" {
  code = "1-12-3-age.{adas_bands}.416461.8d689a56"
  expect banded_answer("Ada", [32, 47, 52]).code() == code
  expect Answer.read(code) == banded_answer("Ada", [32, 47, 52])

  pets = blur_from([:combine(:pet, 1, 4), :combine(:hobby, 0, 5)])
  expect Answer("é", Setup { visible: [:neighborhood, :pet] }, pets).code()
    == signed("1-48-3-neighborhood-pet.012345012315.c3a9")
}

test "an answer reads back from its code, whatever follows it" (
  typed: Text,
  given: Setup,
  changes: List<Change>,
  after: Text,
) {
  handed = answer_from(typed, given, changes)
  expect Answer.read(handed.code() + after) == handed
}

test "a code that's cut short anywhere is damaged" (
  typed: Text,
  given: Setup,
  changes: List<Change>,
) {
  code = answer_from(typed, given, changes).code()
  for size in 0..code.size {
    expect find_answers("/?handin={code[..size]}. Done!") == [none]
  }
}

test "a code with any one character changed or dropped is damaged" {
  code = banded_answer("Ada", [32, 47, 52]).code()
  for at in 0..code.size {
    for other in ["", "0", "1", "4", "c", "r", ".", "-"] {
      changed = "{code[..at]}{other}{code[at + 1..]}"
      expect changed == code or Answer.read(changed) is none
    }
  }
}

test "a right checksum doesn't get a bad puzzle, blur or name through" {
  expect Answer.read(signed("1-12-3-pet.012345.416461")) is not none
  body = each(
    "1-12-1-pet.012345.416461",
    "1-12-9-pet.012345.416461",
    "1-12-15-pet.012345.416461",
    "1-12-3-pet-shoes.012345.416461",
    "1-12-3-pet.01234.416461",
    "1-12-3-pet.0123450.416461",
    "1-12-3-pet.012346.416461",
    "1-12-3-pet.001345.416461",
    "1-12-3-pet.01234!.416461",
    "1-12-3-age.{adas_bands[..39]}0.416461",
    "1-12-3-pet.012345.",
    "1-12-3-pet.012345.20",
    "1-12-3-pet.012345.20416461",
    "1-12-3-pet.012345.ff",
    "1-12-3-pet.012345.{"57".repeat(21)}",
  )
  expect Answer.read(signed(body)) is none
}
