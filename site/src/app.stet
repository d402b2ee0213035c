import site
import widgets/tooltips
import ./blur { Blur }
import ./crowd { Looks }
import ./face { Face }
import ./lesson
import ./puzzle { Puzzle, smallest_goal }
import ./reveal_panel { RevealPanel }
import ./stage { Stage }
import ./verdict

const config = site.Config { base: "./" }

live outcome = Puzzle { ..lesson.puzzle, goal: smallest_goal }.outcome(Blur.exact())
live said = verdict.on_revealing(@outcome)

view Page() {
  <main>
    <div class="classroom">
      <Masthead/>
      <section class="scene" aria-label="The crowd">
        <div class="verdict is-{@said.tone.name}" role="status">
          <h2>{@said.headline}</h2>
          <p>{@said.detail}</p>
        </div>
        <Stage outcome={@outcome}/>
      </section>
      <section class="controls" aria-label="Controls">
        <div class="panel"><RevealPanel/></div>
      </section>
    </div>
    <tooltips.Tooltips/>
  </main>
}

view Masthead() {
  <header class="masthead">
    <svg viewBox="-24 -26 48 60" aria-hidden="true">
      <Face looks={Looks { haircut: :curls, skin: 2, hair_color: 2 }} mood={:hiding}/>
    </svg>
    <hgroup>
      <h1>"Hiding in the Crowd"</h1>
      <p>"How ordinary facts give people away"</p>
    </hgroup>
  </header>
}
