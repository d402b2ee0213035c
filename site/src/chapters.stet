// The lesson's chapters, and what the crowd looks like in each.
import ./attempt
import ./blur { Blur }
import ./leaks { Leak }
import ./lesson
import ./playback
import ./puzzle { Puzzle, smallest_goal }
import ./scoreboard
import ./verdict

pub table Chapter | title: Str  | invitation: Str {
  revealing       | "Reveal"    | "Reveal the facts"
  blurring        | "Blur"      | "Next: blur the facts"
  by_hand         | "Your turn" | "Next: try it by hand"
  leaking         | "The catch" | "Next: find the catch"
}

pub var current = Chapter.revealing
pub var leak = Leak.sweater

pub live outcome = match @current {
  // No size has been chosen yet, so anyone with company is content.
  :revealing => Puzzle { ..lesson.puzzle, goal: smallest_goal }.outcome(Blur.exact())
  :blurring => lesson.puzzle.outcome(playback.shown)
  :by_hand => attempt.outcome
  :leaking => scoreboard.winner else playback.answer
}

pub live said = match @current {
  :revealing => verdict.on_revealing(@outcome)
  :blurring | :by_hand => verdict.on_blurring(@outcome)
  :leaking => verdict.on_leaking(@outcome, @leak)
}

pub fn show_leak(chosen: Leak) { @leak = chosen }

pub fn open(chapter: Chapter) {
  if chapter == :revealing { playback.rewind() }
  attempt.drop_pick()
  @current = chapter
}
