// The controls for the first chapter: the crowd, and a switch for each fact.
import icons { Icon }
import widgets/toasts
import ./address
import ./crowd { largest_crowd, smallest_crowd }
import ./facts { Fact }
import ./lesson

pub view RevealPanel() {
  <p>
    "None of these facts is a secret, and none is a name. Switch them on one at a time, and see who still has company."
  </p>
  <div class="stack switches">
    for fact in Fact.all { <FactSwitch fact={fact}/> }
  </div>
  <div class="crowd-controls">
    <label>
      <span>"Crowd no. {lesson.crowd_number}: " <strong>"{lesson.crowd_size} people"</strong></span>
      <input
        type="range"
        aria-label="People in the crowd"
        min={smallest_crowd}
        max={largest_crowd}
        value={lesson.crowd_size}
        on.input={lesson.set_crowd_size(value)}
      />
    </label>
    <button on.click={lesson.new_crowd()}><Icon name={icons.dices}/>"New crowd"</button>
    <button
      class="icon"
      aria-label="Copy a link for the class"
      data-tip="Copy a link for the class"
      on.click={copy_link()}
    >
      <Icon name={icons.link}/>
    </button>
  </div>
}

action copy_link() {
  skip if running

  if await Clipboard.write(address.link_to_lesson(lesson.chosen)) {
    toasts.show("Link copied. It opens this crowd, with these facts switched on.")
  } else {
    toasts.show("This browser wouldn't copy it. The link is in the address bar.", kind: :warning)
  }
}

fn sample_of(fact: Fact) -> Text {
  if fact == :age {
    return "{fact.value_name(0)} to {fact.value_name(fact.value_count - 1)}"
  }

  List.filled_by(fact.value_count, value => fact.emoji(value)).join(" ")
}

view FactSwitch(fact: Fact) {
  <label class="fact-switch fact-{fact.name}">
    <span><strong>{fact.title}</strong><small>{sample_of(fact)}</small></span>
    <input
      type="checkbox"
      role="switch"
      aria-label={fact.title}
      checked={lesson.visible.has(fact)}
      on.change={lesson.set_visible(fact, checked)}
    />
  </label>
}
