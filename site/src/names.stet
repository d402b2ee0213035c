// What a student's name may be, and when two names count as one. name_view.stet shows them.
import unicode

pub const longest_name = 20

// This is for each character. A browser can take minutes to lay out one that has many thousands.
const most_code_points = 16

pub type Name = Text where flaw_in(it) is none and unicode.trim(it) == it

// Why a text is refused as a name.
pub table Flaw | reason: Str {
  blank        | "That has nothing to read."
  turning      | "That has a hidden mark that changes the direction of text."
  overbuilt    | "One character has too many accents or other parts."
  too_long     | "That's too long."
}

pub type Judgment = accepted(Name) | refused(Flaw)

// Spaces at the ends of what's typed aren't part of the name.
pub fn judge(typed: Str) -> Judgment {
  trimmed = unicode.trim(typed)
  if flaw_in(trimmed) is some(flaw) { :refused(flaw) } else { :accepted(trimmed) }
}

pub fn Judgment.name(self) -> Name? {
  if self is :accepted(name) { name } else { none }
}

// A text with several flaws gets the first that's listed.
fn flaw_in(name: Str) -> Flaw? {
  if name.chars.all(shows_nothing) { return :blank }
  if name.chars.any(c => c is '\u{202a}'..='\u{202e}' | '\u{2066}'..='\u{2069}') { return :turning }
  if unicode.graphemes(name).any(seen => seen.char_count() > most_code_points) { return :overbuilt }
  if unicode.grapheme_count(name) > longest_name { return :too_long }
  none
}

fn shows_nothing(c: Char) -> Bool {
  c.is_space() or unicode.category(c) == :control or unicode.is_default_ignorable(c)
}

// Names that differ only in capitals have the same id.
pub fn id_of(name: Name) -> Text { unicode.name_key(name) }
