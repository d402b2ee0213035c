// The page's two kinds of link, and what each one opens. The codes in them are written and read in
// setup.stet and answer.stet.
import ./answer { Answer }
import ./chapters { Chapter }
import ./setup { Setup }

pub const lesson_parameter = "lesson"

// This is an odd word, so that other sites' links in a chat aren't taken for ours.
pub const answer_parameter = "handin"

pub table Damage | notice: Str {
  lesson         | "That lesson's link is damaged, so this is the usual crowd. Ask for it again."
  answer         | "That answer's link is damaged, so nothing was added. Ask for it again."
}

// How the page starts. `answer` is to be added to the class's list, and shown.
pub data Opening {
  setup: Setup,
  chapter: Chapter,
  answer: Answer? = none,
  damage: List<Damage> = [],
}

// Takes what the address has for each parameter. A good answer wins over any lesson beside it.
pub fn Opening.of(lesson_code: Text?, answer_code: Text?) -> Opening {
  if Answer.read(answer_code else "") is some(handed) {
    return Opening { setup: handed.setup, chapter: :comparing, answer: handed }
  }

  linked = Setup.read(lesson_code else "")
  var damage = List<Damage>()
  if lesson_code is not none and linked is none { damage.push(:lesson) }
  if answer_code is not none { damage.push(:answer) }
  Opening { setup: linked else Setup {}, chapter: :revealing, damage }
}

// Returns what each answer's link in the text holds, in order, with none for a damaged one.
pub fn find_answers(text: Str) -> List<Answer?> {
  text.split_text("?{answer_parameter}")[1..].map(rest => Answer.read(try rest.strip_prefix("=")))
}
