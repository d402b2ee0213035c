// The scene beside the controls: which chapter is open, and the crowd as that chapter blurs it.
import ./address
import ./attempt
import ./blur { Blur }
import ./chapters { Chapter }
import ./class_list
import ./following { FollowedCard }
import ./leaks { Leak }
import ./lesson
import ./meter { Meter }
import ./playback
import ./scoreboard
import ./stage { Stage }

pub var chapter: Chapter = address.opening.chapter
pub var leak = Leak.sweater

// The blur that the catch holds up.
pub live exhibit = playback.pages_exhibit.or_better(scoreboard.bests).or_top_of(class_list.list)

live blurred = match @chapter {
  :revealing => Blur.exact()
  :blurring => playback.shown
  :by_hand => attempt.blurred
  :comparing => class_list.blurred
  :leaking => @exhibit.outcome.lens.blur
}

pub live outcome = @chapter.outcome(lesson.puzzle, @blurred)
live said = @chapter.judge(@outcome, @leak)

// No proof can follow a live value, so these are tried after each event of every page test.
tested claim @outcome.people == lesson.people and @outcome.lens.visible == lesson.visible
tested claim if @chapter != :revealing { @outcome.goal == lesson.goal }
tested claim if @chapter == :by_hand { @outcome == attempt.outcome }

tested claim if @chapter == :leaking { @outcome == @exhibit.outcome }

tested claim if @chapter == :comparing and class_list.shown is some(shown) {
  shown.answer.setup == lesson.chosen and @outcome.lens.blur == shown.answer.blur
}

tested claim if @said.tone == :success {
  every huddle in @outcome.huddles { huddle.size() >= lesson.goal }
}

pub fn show_leak(chosen: Leak) { @leak = chosen }

pub fn open(chosen: Chapter) {
  if chosen == :revealing { playback.rewind() }
  attempt.drop_pick()
  @chapter = chosen
}

pub view Scene() {
  live shown_leak = if @chapter == :leaking { some(@leak) } else { none }
  live to_beat = if @chapter is :by_hand | :comparing {
    some(playback.pages_outcome.lost)
  } else {
    none
  }

  <section id="scene" class="scene" aria-label="The crowd">
    <div class="verdict is-{@said.tone.name}" role="status">
      <h2>{@said.headline}</h2>
      <p>{@said.detail}</p>
    </div>
    <Stage outcome={@outcome} leak={@shown_leak}/>
    <FollowedCard outcome={@outcome}/>
    if @chapter != :revealing { <Meter lost={@outcome.lost} to_beat={@to_beat}/> }
  </section>
}
