// An answer that a student hands in, and how it's written in a link. README.md gives the form.
import codec
import crc
import unicode
import ./blur { Blur }
import ./facts { Fact }
import ./grouping { Grouping }
import ./setup { Setup }

pub const longest_name = 20

// The link's query parameter. It's an odd word, so that other sites' links aren't taken for ours.
pub const parameter = "handin"

// These stand for the values of a fact, of which age has the most.
const symbols = "0123456789abcdefghijklmnopqrstuvwxyzABCD"

pub type Name = Text where 1 <= unicode.grapheme_count(it) <= longest_name

pub fn name_from(typed: Str) -> Name? { Name.of(unicode.trim(typed)) }

// It has no score, so whoever reads it has to judge it afresh.
pub type Answer { pub readonly name: Name, pub readonly setup: Setup, pub readonly blur: Blur }

pub fn Answer.new(name: Name, chosen: Setup, blurred: Blur) -> Answer {
  claim result.name == name and result.setup == chosen
  claim every fact in chosen.visible { result.blur.grouping(fact) == blurred.grouping(fact) }

  Answer { name, setup: chosen, blur: blurred.only(chosen.visible) }
}

pub fn Answer.code(self) -> Text {
  body = "{@setup.code()}.{blur_code(@blur, @setup.visible)}.{codec.hex(@name)}"
  "{body}.{Int(crc.crc32(0, body)).hex(8)}"
}

// Reads the code that the text starts with, and returns none if that's damaged.
pub fn Answer.read(text: Str) -> Answer? {
  claim if result is some(found) { text.starts_with(found.code()) }

  (puzzle_part, after_puzzle) = text.cut('.')
  (blur_part, after_blur) = (try after_puzzle).cut('.')
  name_bytes = try codec.from_hex((try after_blur).cut('.').0)
  chosen = try Setup.read(puzzle_part)
  blurred = try read_blur(blur_part, chosen.visible)
  found = Answer(try name_from(try name_bytes.utf8()), chosen, blurred)

  // This tests the checksum, and refuses whatever else the page wouldn't have written.
  if text.starts_with(found.code()) { found } else { none }
}

// Returns what each answer's link in the text holds, in order, with none for a damaged one.
pub fn find_answers(text: Str) -> List<Answer?> {
  text.split_text("?{parameter}")[1..].map(rest => Answer.read(try rest.strip_prefix("=")))
}

fn blur_code(blurred: Blur, visible: [Fact]) -> Text {
  var code = ""
  for fact in visible {
    for leader in blurred.grouping(fact).leaders { code.add(symbols[leader..leader + 1]) }
  }

  code
}

fn read_blur(code: [u8], visible: [Fact]) -> Blur? {
  var at = 0
  neighborhoods = try read_grouping(code, edit at, :neighborhood, visible)
  pets = try read_grouping(code, edit at, :pet, visible)
  hobbies = try read_grouping(code, edit at, :hobby, visible)
  Blur.of(neighborhoods, pets, hobbies, try read_grouping(code, edit at, :age, visible))
}

// Reads one fact's symbols, and moves past them. A fact that's switched off has none.
fn read_grouping(code: [u8], edit at: Int, fact: Fact, visible: [Fact]) -> Grouping? {
  if not visible.has(fact) { return Grouping.exact(fact.value_count) }
  if at > code.size - fact.value_count { return none }

  var leaders = List<Int>()
  for symbol in code[at..at + fact.value_count] { leaders.push(try symbols.find(symbol)) }
  at += fact.value_count
  Grouping.of(leaders)
}

// Blurring a fact that's switched off changes nothing in an answer, and so nothing in its link.
pub proof fn hidden_facts_leave_no_trace(name: Name, chosen: Setup, one: Blur, other: Blur) {
  require every fact in chosen.visible { one.grouping(fact) == other.grouping(fact) }
  claim Answer(name, chosen, one) == Answer(name, chosen, other)
}
