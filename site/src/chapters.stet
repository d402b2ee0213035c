// The lesson's chapters, and what the crowd looks like in each.
import ./attempt
import ./blur { Blur }
import ./lesson
import ./playback
import ./puzzle { Puzzle, smallest_goal }
import ./verdict

pub table Chapter | title: Str  | invitation: Str {
  revealing       | "Reveal"    | "Reveal the facts"
  blurring        | "Blur"      | "Next: blur the facts"
  by_hand         | "Your turn" | "Next: try it by hand"
}

pub var current = Chapter.revealing

pub live outcome = match @current {
  // No size has been chosen yet, so anyone with company is content.
  :revealing => Puzzle { ..lesson.puzzle, goal: smallest_goal }.outcome(Blur.exact())
  :blurring => lesson.puzzle.outcome(playback.shown)
  :by_hand => attempt.outcome
}

pub live said = match @current {
  :revealing => verdict.on_revealing(@outcome)
  :blurring | :by_hand => verdict.on_blurring(@outcome)
}

pub fn open(chapter: Chapter) {
  if chapter == :revealing { playback.rewind() }
  attempt.drop_pick()
  @current = chapter
}
