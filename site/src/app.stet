import site
import widgets/toasts
import widgets/tooltips
import ./appendix { Appendix }
import ./chapters
import ./controls { Controls }
import ./crowd { Looks }
import ./face { Face }
import ./following { FollowedCard }
import ./meter { Meter }
import ./playback
import ./stage { Stage }

const config = site.Config { base: "./" }

// A reload opens at Reveal, which may be too short to scroll back to where the reader was. Until it
// gets there the page keeps being pulled that way, even from under a click, so it begins with room.
var is_arriving = true

task arrive {
  _ = await Window.next_frame()
  @is_arriving = false
}

view Page() {
  <main class.is-arriving={@is_arriving}>
    <div class="classroom">
      <Masthead/>
      <Scene/>
      <Controls/>
    </div>
    <Appendix/>
    <toasts.ToastList/>
    <tooltips.Tooltips/>
  </main>
}

view Masthead() {
  <header class="masthead">
    <svg viewBox="-24 -26 48 60" aria-hidden="true">
      <Face looks={Looks { haircut: :curls, skin: 2, hair_color: 2 }} mood={:hiding}/>
    </svg>
    <hgroup>
      <h1>"Hiding in the Crowd"</h1>
      <p>"How ordinary facts give people away"</p>
    </hgroup>
  </header>
}

view Scene() {
  live leak = if chapters.current == :leaking { some(chapters.leak) } else { none }
  live to_beat = if chapters.current is :by_hand | :comparing {
    some(playback.pages_outcome.lost)
  } else {
    none
  }

  <section id="scene" class="scene" aria-label="The crowd">
    <div class="verdict is-{chapters.said.tone.name}" role="status">
      <h2>{chapters.said.headline}</h2>
      <p>{chapters.said.detail}</p>
    </div>
    <Stage outcome={chapters.outcome} leak={@leak}/>
    <FollowedCard outcome={chapters.outcome}/>
    if chapters.current != :revealing { <Meter lost={chapters.outcome.lost} to_beat={@to_beat}/> }
  </section>
}
