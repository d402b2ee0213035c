// The controls for the second chapter, in which the page blurs the facts a step at a time.
import icons { Icon }
import ./goal_picker { GoalPicker }
import ./legend { Legend }
import ./playback
import ./puzzle { Outcome }
import ./wording

const time_per_step = 1500ms

pub view BlurPanel(outcome: Outcome) {
  <GoalPicker/>
  if playback.last_step == 0 {
    <p>"These huddles are large enough already. Ask for larger ones, or reveal another fact."</p>
  } else {
    <Player/>
  }
  <Legend outcome={outcome}/>
}

view Player() {
  var is_playing = false
  live is_at_end = playback.step == playback.last_step

  task play {
    run while @is_playing

    while playback.step < playback.last_step {
      await sleep(time_per_step)
      playback.go_to(playback.step + 1)
    }

    @is_playing = false
  }

  fn toggle() {
    if not @is_playing {
      playback.go_to(if @is_at_end { 0 } else { playback.step + 1 })
    }

    @is_playing = not @is_playing
  }

  fn pause_at(step: Int) {
    @is_playing = false
    playback.go_to(step)
  }

  <div class="player">
    <button class="primary" on.click={toggle()}>
      <Icon name={if @is_playing { icons.pause } else { icons.play }}/>
      if @is_playing { "Pause" } else if @is_at_end { "Watch again" } else { "Blur the facts" }
    </button>
    <button
      class="icon"
      aria-label="Step back"
      data-tip="Step back"
      disabled={playback.step == 0}
      on.click={pause_at(playback.step - 1)}
    >
      <Icon name={icons.chevron_left}/>
    </button>
    <button
      class="icon"
      aria-label="Step forward"
      data-tip="Step forward"
      disabled={@is_at_end}
      on.click={pause_at(playback.step + 1)}
    >
      <Icon name={icons.chevron_right}/>
    </button>
    <button
      class="icon"
      aria-label="Skip to the end"
      data-tip="Skip to the end"
      disabled={@is_at_end}
      on.click={pause_at(playback.last_step)}
    >
      <Icon name={icons.chevron_last}/>
    </button>
  </div>
  <Narration/>
}

view Narration() {
  <p class="narration">
    if playback.step == 0 {
      "The page widens the age bands, or combines a fact's two rarest groups, until every huddle is large enough."
    } else {
      <strong>"Step {playback.step} of {playback.last_step}. "</strong>
      {wording.describe_move(playback.plan.moves[playback.step - 1], playback.shown)}
    }
  </p>
}
