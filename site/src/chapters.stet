// The lesson's chapters, and what the crowd looks like in each.
import ./blur { Blur }
import ./lesson
import ./playback
import ./puzzle { Puzzle, smallest_goal }
import ./verdict

pub table Chapter | title: Str | invitation: Str {
  revealing       | "Reveal"   | "Reveal the facts"
  blurring        | "Blur"     | "Next: blur the facts"
}

pub var current = Chapter.revealing

pub live outcome = match @current {
  // No size has been chosen yet, so anyone with company is content.
  :revealing => Puzzle { ..lesson.puzzle, goal: smallest_goal }.outcome(Blur.exact())
  :blurring => lesson.puzzle.outcome(playback.shown)
}

pub live said = match @current {
  :revealing => verdict.on_revealing(@outcome)
  :blurring => verdict.on_blurring(@outcome)
}

pub fn open(chapter: Chapter) {
  if chapter == :revealing { playback.rewind() }
  @current = chapter
}
