import ./examples { Change, banded_answer, blur_from, forged_code, signed }

const adas_bands = "000000000000cccccccccccccccrrrrrwwwwwwww"

fn answer_from(typed: Str, given: Setup, changes: [Change]) -> Answer {
  chosen = Setup { ..given, visible: Fact.all.filter(fact => given.visible.has(fact)) }
  Answer(name_from(typed) else "Ada", chosen, blur_from(changes))
}

test "a code has the form that README.md gives" {
  code = "1-12-3-age.{adas_bands}.416461.8d689a56"
  expect banded_answer("Ada", [32, 47, 52]).code() == code
  expect Answer.read(code) == banded_answer("Ada", [32, 47, 52])

  pets = blur_from([:combine(:pet, 1, 4), :combine(:hobby, 0, 5)])
  expect Answer("é", Setup { visible: [:neighborhood, :pet] }, pets).code()
    == signed("1-48-3-neighborhood-pet.012345012315.c3a9")
}

test "an answer reads back from its code, whatever follows it" (
  typed: Text,
  given: Setup,
  changes: List<Change>,
  after: Text,
) {
  handed = answer_from(typed, given, changes)
  expect Answer.read(handed.code() + after) == handed
}

test "a code that's cut short anywhere is damaged" (
  typed: Text,
  given: Setup,
  changes: List<Change>,
) {
  code = answer_from(typed, given, changes).code()
  for size in 0..code.size {
    expect find_answers("/?handin={code[..size]}. Done!") == [none]
  }
}

test "a code with any one character changed or dropped is damaged" {
  code = banded_answer("Ada", [32, 47, 52]).code()
  for at in 0..code.size {
    for other in ["", "0", "1", "4", "c", "r", ".", "-"] {
      changed = "{code[..at]}{other}{code[at + 1..]}"
      expect changed == code or Answer.read(changed) is none
    }
  }
}

test "a right checksum doesn't get a bad puzzle, blur or name through" {
  expect Answer.read(signed("1-12-3-pet.012345.416461")) is not none
  body = each(
    "1-12-1-pet.012345.416461",
    "1-12-9-pet.012345.416461",
    "1-12-15-pet.012345.416461",
    "1-12-3-pet-shoes.012345.416461",
    "1-12-3-pet.01234.416461",
    "1-12-3-pet.0123450.416461",
    "1-12-3-pet.012346.416461",
    "1-12-3-pet.001345.416461",
    "1-12-3-pet.01234!.416461",
    "1-12-3-age.{adas_bands[..39]}0.416461",
    "1-12-3-pet.012345.",
    "1-12-3-pet.012345.20",
    "1-12-3-pet.012345.20416461",
    "1-12-3-pet.012345.ff",
    "1-12-3-pet.012345.{"57".repeat(21)}",
  )
  expect Answer.read(signed(body)) is none
}

test "a name has 1 to 20 characters, as a reader counts them" {
  expect name_from(each("", "   ", "\u{a0}\u{3000}", "W".repeat(21))) is none
  longest = each("W", "e\u{308}", "🇳🇿").repeat(20)
  expect name_from("  {longest} ") == longest
}

// These are Unicode's White_Space, Cc and Default_Ignorable_Code_Point, written out.
table is_blank_point(point: Int) -> Bool {
  0..=0x20 or 0x7f..=0xa0 or 0xad or 0x34f or 0x61c or 0x115f..=0x1160 or 0x1680 => true
  0x17b4..=0x17b5 or 0x180b..=0x180f or 0x2000..=0x200f or 0x2028..=0x202f => true
  0x205f..=0x206f or 0x3000 or 0x3164 or 0xfe00..=0xfe0f or 0xfeff or 0xffa0 => true
  0xfff0..=0xfff8 or 0x1bca0..=0x1bca3 or 0x1d173..=0x1d17a or 0xe0000..=0xe0fff => true
  else => false
}

test "any code point may be in a name unless it turns text, and may be one unless it shows nothing" {
  set_time_limit(120s)
  for point in 0..=0x10ffff {
    c = Char.of(u32(point)) else continue
    expect (name_from("A{c}B") is none) == (point is 0x202a..=0x202e | 0x2066..=0x2069)
    expect (name_from("{c}\u{200b}{c}") is none) == is_blank_point(point)
  }
}

table Mark | text: Str {
  above    | "\u{301}"
  below    | "\u{316}"
  joiner   | "\u{200d}"
  selector | "\u{fe0f}"
  tag      | "\u{e0067}"
}

type MarkCount = Int where 0 <= it <= 17

test "a link is read just if its name has 1 to 20 characters, of at most 16 code points each" (
  characters: List<(Mark, MarkCount)>,
) {
  name = characters.map(((mark, count)) => "Z" + mark.text.repeat(count)).join("")
  is_good = 1 <= characters.size <= 20 and characters.all(((_, count)) => 1 + count <= 16)
  expect (name_from(name) is not none) == is_good
  expect Answer.read(forged_code(name))?.name == name_from(name)
}

test "links are found in order, among any words and marks" {
  (ada, ben) = (banded_answer("Ada", [32]), banded_answer("Ben", [41]))
  (one, other) = ("https://a.test/x/?handin={ada.code()}", "b.test/?handin={ben.code()}")
  expect find_answers("({other}) and {one}.Next, <{other}>{one}{other}")
    == [ben, ada, ben, ada, ben]
  expect find_answers("{one[..one.size - 1]}\n{other} /?handin") == [none, some(ben), none]
  expect find_answers("").is_empty()
  expect find_answers("handin? a.test/?lesson=1-12-3-age c.test/?answer=42").is_empty()
}
