import site
import widgets/toasts
import widgets/tooltips
import ./appendix { Appendix }
import ./controls { Controls }
import ./crowd { Looks }
import ./face { Face }
import ./scene { Scene }

const config = site.Config { base: "./" }

// A reload opens at Reveal, which may be too short to scroll back to where the reader was. Until it
// gets there the page keeps being pulled that way, even from under a click, so it begins with room.
var is_arriving = true

task arrive {
  _ = await Window.next_frame()
  @is_arriving = false
}

view Page() {
  <main class.is-arriving={@is_arriving}>
    <div class="classroom">
      <Masthead/>
      <Scene/>
      <Controls/>
    </div>
    <Appendix/>
    <toasts.ToastList/>
    <tooltips.Tooltips/>
  </main>
}

view Masthead() {
  <header class="masthead">
    <svg viewBox="-24 -26 48 60" aria-hidden="true">
      <Face looks={Looks { haircut: :curls, skin: 2, hair_color: 2 }} mood={:hiding}/>
    </svg>
    <hgroup>
      <h1>"Hiding in the Crowd"</h1>
      <p>"How ordinary facts give people away"</p>
    </hgroup>
  </header>
}
