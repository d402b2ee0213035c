// Asks for a student's name, and gives them a link to their answer.
import icons { Icon }
import widgets/dialog
import widgets/toasts
import ./address
import ./answer { Answer }
import ./attempt
import ./lesson
import ./names { longest_name }

// A browser lays a field's text out before the page hears of it, and 100,000 accents take it 20
// seconds. So the field holds this many UTF-16 units, where a name has at most 640.
const field_room = 5000

pub view HandIn() {
  var is_open = false

  <button class="primary" on.click={@is_open = true}><Icon name={icons.send}/>"Hand in"</button>
  if @is_open { <HandInDialog on.close={@is_open = false}/> }
}

view HandInDialog(on.close) {
  var typed = ""
  live judged = names.judge(@typed)
  live link =
    @judged.name().map(name => address.link_to_answer(Answer(name, lesson.chosen, attempt.blurred)))
  live flaw = if @judged is :refused(flaw) and not @typed.is_empty() { some(flaw) } else { none }

  <dialog.Dialog aria-labelledby="hand-in-title" on.close={on.close()}>
    <form on.submit={if @link is some(link) { copy_link(link) }}>
      <h2 id="hand-in-title">"Hand in your answer"</h2>
      <p>"The link holds your name, this puzzle and the blur that's showing, finished or not."</p>
      <label>
        "Your name"
        <input
          autofocus
          autocomplete="off"
          maxlength={field_room}
          aria-label="Your name"
          aria-describedby="name-hint"
          aria-invalid={@flaw is not none}
          value={edit @typed}
        />
        <small id="name-hint" role="status" class.danger={@flaw is not none}>
          if @flaw is some(flaw) { "{flaw.reason} " }
          "A name has 1 to {longest_name} characters."
        </small>
      </label>
      <label>
        "Your link"
        <input readonly placeholder="It appears once you've given a name." value={@link else ""}/>
      </label>
      <footer>
        <button type="button" on.click={on.close()}>"Close"</button>
        <button class="primary" disabled={@link is none}>
          <Icon name={icons.link}/>"Copy the link"
        </button>
      </footer>
    </form>
  </dialog.Dialog>
}

action copy_link(link: Text) {
  skip if running

  if await Clipboard.write(link) {
    toasts.show("Link copied. Send it to your teacher.")
  } else {
    toasts.show(
      "This browser wouldn't copy it. Select the link, and copy it yourself.",
      kind: :warning,
    )
  }
}
