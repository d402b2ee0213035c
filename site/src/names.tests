// The rule itself. What the page does with a name is tested in hand_in.tests and name_view.tests.
import ./answer { Answer }
import ./examples { forged_code }

test "a name has 1 to 20 characters, as a reader counts them" {
  expect judge(each("", "   ", "\u{a0}\u{3000}", "W".repeat(21))).name() is none
  longest = each("W", "e\u{308}", "🇳🇿").repeat(20)
  expect judge("  {longest} ").name() == longest
}

// These are Unicode's White_Space, Cc and Default_Ignorable_Code_Point, written out.
table is_blank_point(point: Int) -> Bool {
  0..=0x20 or 0x7f..=0xa0 or 0xad or 0x34f or 0x61c or 0x115f..=0x1160 or 0x1680 => true
  0x17b4..=0x17b5 or 0x180b..=0x180f or 0x2000..=0x200f or 0x2028..=0x202f => true
  0x205f..=0x206f or 0x3000 or 0x3164 or 0xfe00..=0xfe0f or 0xfeff or 0xffa0 => true
  0xfff0..=0xfff8 or 0x1bca0..=0x1bca3 or 0x1d173..=0x1d17a or 0xe0000..=0xe0fff => true
  else => false
}

test "any code point may be in a name unless it turns text, and may be one unless it shows nothing" {
  set_time_limit(120s)
  for point in 0..=0x10ffff {
    c = Char.of(u32(point)) else continue
    expect (judge("A{c}B").name() is none) == (point is 0x202a..=0x202e | 0x2066..=0x2069)
    expect (judge("{c}\u{200b}{c}").name() is none) == is_blank_point(point)
  }
}

table Mark | text: Str {
  above    | "\u{301}"
  below    | "\u{316}"
  joiner   | "\u{200d}"
  selector | "\u{fe0f}"
  tag      | "\u{e0067}"
}

type MarkCount = Int where 0 <= it <= 17

test "a link is read just if its name has 1 to 20 characters, of at most 16 code points each" (
  characters: List<(Mark, MarkCount)>,
) {
  name = characters.map(((mark, count)) => "Z" + mark.text.repeat(count)).join("")
  is_good = 1 <= characters.size <= 20 and characters.all(((_, count)) => 1 + count <= 16)
  expect (judge(name).name() is not none) == is_good
  expect Answer.read(forged_code(name))?.name == judge(name).name()
}
