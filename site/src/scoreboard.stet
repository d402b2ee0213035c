// Compares the student's best blur with the page's.
import icons { Icon }
import storage
import ./attempt
import ./blur { Blur }
import ./detail { Share, percent }
import ./lesson
import ./playback
import ./scores { Scores }

// The best blur for each setup's code. Like the student's own blur, it's saved for this tab alone.
live saved =
  storage.slot("best-blurs", Map<Text, Blur>(), area: :tab, on.outside_change: read_saved())

// Judging every saved blur takes a while, so this doesn't follow the page's own saves.
pub var bests: Scores = Scores.of(@saved.value)

fn read_saved() { @bests = Scores.of(@saved.value) }

live best = @bests.best_against(playback.pages_outcome)
live is_pages_own = attempt.outcome.shows_blur(playback.pages_blur)
live is_ahead = playback.pages_exhibit.or_better(@bests).maker == :student

// Unless the page's own blur is showing, this speaks of the student's best, since the blur that's
// showing may have failed.
fn standing(yours: Share?, pages: Share, is_showing_pages: Bool) -> Text {
  if pages == 0 { return "No blurring is needed. Try larger huddles." }
  if is_showing_pages {
    return "That's the page's own blur, at {percent(pages)} lost."
  }

  lost = yours
    else return "The page lost {percent(pages)} of the detail. Can you lose less? It can't always be done."
  if lost == pages { return "Your best ties the page, at {percent(lost)} lost." }

  if lost < pages {
    return "Your best beats the page, {percent(lost)} to {percent(pages)}!"
  }

  "Your best lost {percent(lost)}, to the page's {percent(pages)}."
}

pub view Scoreboard() {
  task keep_score {
    restart on attempt.outcome

    @bests.note(attempt.outcome, playback.pages_outcome)
    if @best == attempt.outcome {
      (code, blurred) = (lesson.code, attempt.blurred)
      @saved.change(it => it[code] = copy blurred)
    }
  }

  <div class="scoreboard" class.is-ahead={@is_ahead}>
    <Icon name={icons.trophy}/>
    <span role="status">{standing(@best?.lost, playback.pages_outcome.lost, @is_pages_own)}</span>
    if @best is some(best) and best.lens.blur != attempt.blurred {
      <button
        class="link"
        aria-label="Restore my best"
        on.click={attempt.replace_with(best.lens.blur)}
      >
        "Restore"
      </button>
    }
  </div>
}
