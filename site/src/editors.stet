// The tiles that a student presses to combine categories and to join or cut age bands.
import icons { Icon }
import ./attempt
import ./facts { Fact }
import ./tiles { Tile, tiles_for }

pub view CategoryEditor(fact: Fact) {
  live all = tiles_for(attempt.outcome, fact)

  <div class="tiles categories" class.is-choosing={attempt.picked?.0 == fact}>
    for tile in @all {
      name = fact.value_name(tile.value)
      <div class="tile" class.starts={tile.starts_group} class.ends={tile.ends_group}>
        <button
          class="plain value"
          id="tile-{fact.name}-{tile.value}"
          aria-label={name}
          aria-pressed={attempt.picked == some((fact, tile.value))}
          data-tip={tile.census()}
          on.click={attempt.press_category(fact, tile.value)}
        >
          <span class="emoji">{fact.emoji(tile.value)}</span>
          {name}
          <Census tile={tile} among={@all}/>
        </button>
        if tile.has_partners() { <Scissors fact={fact} category={tile.value}/> }
      </div>
    }
  </div>
}

view Scissors(fact: Fact, category: Int) {
  live label = "Take {fact.value_name(category)} out"

  fn take_out() {
    attempt.sharpen(fact, category)

    // This button is about to go, and would take the focus with it.
    Window.focus("tile-{fact.name}-{category}")
  }

  <button class="plain scissors" aria-label={@label} data-tip={@label} on.click={take_out()}>
    <Icon name={icons.scissors}/>
  </button>
}

fn age_action(tile: Tile) -> Text {
  age = Fact.age.value_name(tile.value)
  if tile.value == 0 { return "The first band starts at {age}" }
  if tile.starts_group { "Join {age} to the band before" } else { "Start a band at {age}" }
}

// The first age can't be pressed, but still takes the focus, so that a keyboard can read its count.
pub view AgeEditor() {
  live all = tiles_for(attempt.outcome, :age)

  <div class="tiles ages">
    for tile in @all {
      <div class="tile" class.starts={tile.starts_group} class.ends={tile.ends_group}>
        <button
          class="plain value"
          aria-label={age_action(tile)}
          data-tip={tile.census()}
          aria-disabled={tile.value == 0}
          on.click={if tile.value > 0 { attempt.press_age(tile.value) }}
        >
          {Fact.age.value_name(tile.value)}
          <Census tile={tile} among={@all}/>
        </button>
      </div>
    }
  </div>
  <div class="age-help">
    <small>"Press an age to join it to the one before, or to cut there."</small>
    <button
      class="small"
      disabled={attempt.blurred.grouping(:age).is_one_group()}
      on.click={attempt.make(:widen_ages)}
    >
      "Widen all bands"
    </button>
  </div>
}

// A bar for how many people have a value. The red part is those who are short of company.
view Census(tile: Tile, among: [Tile]) {
  live most = among.map(other => other.people).max() else 1

  <span class="census">
    <span class="exposed" style.width="{tile.exposed * 100 / @most}%"></span>
    <span style.width="{(tile.people - tile.exposed) * 100 / @most}%"></span>
  </span>
}
