// An answer that a student hands in, and the code that stands for it in a link. README.md gives the
// form.
import codec
import crc
import ./blur { Blur }
import ./facts { Fact }
import ./grouping { Grouping }
import ./names { Name }
import ./setup { Setup }

// These stand for the values of a fact, of which age has the most.
const symbols = "0123456789abcdefghijklmnopqrstuvwxyzABCD"

// It has no score, so whoever reads it has to judge it afresh.
pub type Answer { pub readonly name: Name, pub readonly setup: Setup, pub readonly blur: Blur }

pub fn Answer.new(name: Name, chosen: Setup, blurred: Blur) -> Answer {
  claim result.name == name and result.setup == chosen
  claim every fact in chosen.visible { result.blur.grouping(fact) == blurred.grouping(fact) }

  Answer { name, setup: chosen, blur: blurred.only(chosen.visible) }
}

pub fn Answer.code(self) -> Text {
  body = "{@setup.code()}.{blur_code(@blur, @setup.visible)}.{codec.hex(@name)}"
  "{body}.{checksum(body)}"
}

fn checksum(body: Str) -> Text {
  claim result.size == 8 and not result.has('.')

  var bytes = List<u8>()
  bytes.put_be32(crc.crc32(0, body))
  codec.hex(bytes)
}

// Reads the code that the text starts with, and returns none if that's damaged.
pub fn Answer.read(text: Str) -> Answer? {
  claim if result is some(found) { text.starts_with(found.code()) }

  (puzzle_part, after_puzzle) = text.cut('.')
  (blur_part, after_blur) = (try after_puzzle).cut('.')
  name_bytes = try codec.from_hex((try after_blur).cut('.').0)
  chosen = try Setup.read(puzzle_part)
  blurred = try read_blur(blur_part, chosen.visible)
  found = Answer(try Name.of(try name_bytes.utf8()), chosen, blurred)

  // This tests the checksum, and refuses whatever else the page wouldn't have written.
  if text.starts_with(found.code()) { found } else { none }
}

fn blur_code(blurred: Blur, visible: [Fact]) -> Text {
  claim not result.has('.')

  symbols_for(blurred, :neighborhood, visible)
    + symbols_for(blurred, :pet, visible)
    + symbols_for(blurred, :hobby, visible)
    + symbols_for(blurred, :age, visible)
}

// A fact that's switched off has no symbols.
fn count_symbols(fact: Fact, visible: [Fact]) -> Int {
  if visible.has(fact) { fact.value_count } else { 0 }
}

fn symbols_for(blurred: Blur, fact: Fact, visible: [Fact]) -> Text {
  claim result.size == count_symbols(fact, visible) and not result.has('.')
  claim every value in 0..result.size {
    result[value] == symbols[blurred.grouping(fact).leaders[value]]
  }

  var code = ""
  for value in 0..count_symbols(fact, visible) {
    code.push(symbols[blurred.grouping(fact).leaders[value]])
  }

  code
}

fn read_blur(code: [u8], visible: [Fact]) -> Blur? {
  pets_at = count_symbols(:neighborhood, visible)
  hobbies_at = pets_at + count_symbols(:pet, visible)
  ages_at = hobbies_at + count_symbols(:hobby, visible)
  if code.size != ages_at + count_symbols(:age, visible) { return none }

  Blur.of(
    try read_grouping(code[..pets_at], :neighborhood),
    try read_grouping(code[pets_at..hobbies_at], :pet),
    try read_grouping(code[hobbies_at..ages_at], :hobby),
    try read_grouping(code[ages_at..], :age),
  )
}

fn read_grouping(code: [u8], fact: Fact) -> Grouping? {
  if code.is_empty() { return Grouping.exact(fact.value_count) }

  // No value is -1, so an unknown symbol is refused.
  Grouping.of(code.map(symbol => symbols.find(symbol) else -1))
}

proof fn a_grouping_reads_back(blurred: Blur, fact: Fact, visible: [Fact]) {
  claim read_grouping(symbols_for(blurred, fact, visible), fact)
    == blurred.only(visible).grouping(fact)

  prove every value in 0..40 { symbols.find(symbols[value]) == value }
  prove if visible.has(fact) {
    symbols_for(blurred, fact, visible).bytes.map(symbol => symbols.find(symbol) else -1)
      == blurred.grouping(fact).leaders
  }
}

proof fn a_blur_reads_back(blurred: Blur, visible: [Fact]) {
  claim read_blur(blur_code(blurred, visible), visible) == blurred.only(visible)

  // The code is these four parts in a row, and each reads back by itself.
  a_grouping_reads_back(blurred, :neighborhood, visible)
  a_grouping_reads_back(blurred, :pet, visible)
  a_grouping_reads_back(blurred, :hobby, visible)
  a_grouping_reads_back(blurred, :age, visible)
}

// An answer comes through its link unchanged, whatever follows the link.
pub proof fn an_answer_reads_back(name: Name, chosen: Setup, blurred: Blur, text: Str) {
  require chosen.is_in_order()

  spec handed = Answer(name, chosen, blurred)

  require text.starts_with(handed.code())

  claim Answer.read(text) == handed

  setup.a_setup_reads_back(chosen)
  a_blur_reads_back(handed.blur, chosen.visible)
  codec.hex_digits_match_bytes(name)
  prove handed.blur.only(chosen.visible) == handed.blur
  prove text.cut('.').0 == chosen.code()
}

// This is the harm: a link that's cut short, and is read as some other answer.
pub proof fn a_cut_code_is_damaged(handed: Answer, text: Str) {
  require handed.code().starts_with(text) and text.size < handed.code().size
  claim Answer.read(text) is none

  code_shape(handed)
  if Answer.read(text) is some(other) {
    code_shape(other)

    // The shorter code's three dots would all come before the longer one's third.
    spec (short, long) = (other.code().bytes, handed.code().bytes)
    prove short.size < long.size and long[..short.size] == short
    prove long[..short.size - 8].count_of('.') == 3
  }
}

proof fn code_shape(handed: Answer) {
  spec code = handed.code().bytes
  claim code.size >= 9 and code[code.size - 9] == '.'
  claim code[..code.size - 9].count_of('.') == 2 and not code[code.size - 8..].has('.')

  codec.hex_digits_match_bytes(handed.name)
}

// Blurring a fact that's switched off changes nothing in an answer, and so nothing in its link.
pub proof fn hidden_facts_leave_no_trace(name: Name, chosen: Setup, one: Blur, other: Blur) {
  require every fact in chosen.visible { one.grouping(fact) == other.grouping(fact) }
  claim Answer(name, chosen, one) == Answer(name, chosen, other)
}
