// Reads and writes the page's address. links.stet says what an address opens.
import browser
import router
import widgets/toasts
import ./answer { Answer }
import ./links { Opening, answer_parameter, lesson_parameter }
import ./setup { Setup }

// This is noted at the start, since the address is soon rewritten.
pub var opening = Opening.of(router.query(lesson_parameter), router.query(answer_parameter))

task finish_opening {
  // From here on, a reload mustn't repeat a notice, or bring back an answer that was removed.
  if @opening.answer is not none or not @opening.damage.is_empty() { write(@opening.setup) }
  for damage in @opening.damage { toasts.show(damage.notice, kind: :error, duration: 0s) }
}

// The router won't take a parameter's name from a constant, so it's spelled out again here.
pub fn write(chosen: Setup) { router.replace("?lesson={chosen.code()}") }

pub fn link_to_lesson(chosen: Setup) -> Text { link(lesson_parameter, chosen.code()) }

pub fn link_to_answer(handed: Answer) -> Text { link(answer_parameter, handed.code()) }

fn link(parameter: Str, code: Str) -> Text {
  "{window.origin}{router.url.cut('#').0.cut('?').0}?{parameter}={code}"
}
