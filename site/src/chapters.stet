// Which chapter is open, and which blur it shows.
import ./attempt
import ./blur { Blur }
import ./class_list
import ./leaks { Leak }
import ./lesson
import ./playback
import ./scene { Chapter }
import ./scoreboard

pub var current: Chapter = if lesson.opened is none { :revealing } else { :comparing }
pub var leak = Leak.sweater

// The blur that the catch holds up.
pub live exhibit = playback.pages_exhibit.or_better(scoreboard.bests).or_top_of(class_list.list)

live blurred = match @current {
  :revealing => Blur.exact()
  :blurring => playback.shown
  :by_hand => attempt.blurred
  :comparing => class_list.blurred
  :leaking => @exhibit.outcome.lens.blur
}

pub live outcome = @current.outcome(lesson.puzzle, @blurred)
pub live said = @current.judge(@outcome, @leak)

// No proof can follow a live value, so these are tried after each event of every page test.
tested claim @outcome.people == lesson.people and @outcome.lens.visible == lesson.visible
tested claim if @current != :revealing { @outcome.goal == lesson.goal }
tested claim if @current == :by_hand { @outcome == attempt.outcome }

tested claim if @current == :leaking { @outcome == @exhibit.outcome }

tested claim if @current == :comparing and class_list.shown is some(shown) {
  shown.setup == lesson.chosen and @outcome.lens.blur == shown.blur
}

tested claim if @said.tone == :success {
  every huddle in @outcome.huddles { huddle.size() >= lesson.goal }
}

pub fn show_leak(chosen: Leak) { @leak = chosen }

pub fn open(chapter: Chapter) {
  if chapter == :revealing { playback.rewind() }
  attempt.drop_pick()
  @current = chapter
}
