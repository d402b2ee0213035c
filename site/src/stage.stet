// Draws the crowd in its huddles.
import ./crowd { Person }
import ./face { Face, Mood, mood_in }
import ./following
import ./huddle_shape { PlacedTag, tag_height }
import ./huddles { Lens }
import ./layout { Seat, Spot }
import ./leaks { Leak }
import ./puzzle { Outcome }
import ./wording

// These follow the page's grid in style.css. They needn't be exact, since the drawing scales to
// fit.
const narrowest_two_columns = 900
const width_around_floor = 490
const height_around_floor = 205
const narrow_width_around_floor = 34
const narrow_height_around_floor = 110
const smallest_side = 150

var window_size = Window.size()

task follow_window {
  loop {
    await Window.wait_for(["resize"])
    @window_size = Window.size()
  }
}

fn floor_size(window: (Int, Int)) -> (F64, F64) {
  (width, height) = window
  (across, down) = if width < narrowest_two_columns {
    (width - narrow_width_around_floor, height / 2 - narrow_height_around_floor)
  } else {
    (width - width_around_floor, height - height_around_floor)
  }

  (F64(max(across, smallest_side)), F64(max(down, smallest_side)))
}

// With a leak, the people whom it gives away stand out, and the rest fade.
pub view Stage(outcome: Outcome, leak: Leak?) {
  live victims = leak?.victims(outcome.huddles) else []
  live size = floor_size(@window_size)
  live floor = layout.arrange(outcome.huddles, outcome.lens, @size.0, @size.1)

  <svg
    class="floor"
    viewBox="0 0 {@floor.width} {@floor.height}"
    role="group"
    aria-label="The crowd, in {outcome.huddles.size.with_noun("huddle", "huddles")}"
  >
    // Plain opacity would let the rows show through each other.
    <filter id="wash" color-interpolation-filters="sRGB">
      <feFlood class="wash"/>
      <feComposite in2="SourceGraphic" operator="atop"/>
    </filter>
    <g transform="scale({@floor.scale})">
      // A rug that has changed gets a new key, so that it fades in under the arriving people.
      for spot in @floor.spots key "{spot.top.x} {spot.top.y} {spot.huddle.size()}" {
        <Rug spot={spot} lens={outcome.lens} goal={outcome.goal}/>
      }
    </g>
    for seat in @floor.seats key seat.person.id {
      is_victim = @victims.has(seat.person.id)
      <Figure
        seat={seat}
        scale={@floor.scale}
        mood={if is_victim { :uneasy } else { mood_in(seat.huddle_size, outcome.goal) }}
        is_faded={not is_victim and not @victims.is_empty()}
        pin={pin_for(seat.person, leak, is_victim)}
      />
    }
    // This comes last, so that nobody stands in front of it.
    if following.followed is some(person) {
      <NameFlag key={person.id} seat={@floor.seats[person.id]} scale={@floor.scale}/>
    }
  </svg>
}

view Rug(spot: Spot, lens: Lens, goal: Int) {
  live description = wording.describe_huddle(spot.huddle, lens)

  <g
    class="huddle is-{mood_in(spot.huddle.size(), goal).name}"
    transform="translate({spot.top.x} {spot.top.y})"
    role="img"
    aria-label={@description}
    data-tip={@description}
  >
    <rect
      class="rug"
      x={-spot.shape.rug_width / 2.0}
      width={spot.shape.rug_width}
      height={spot.shape.rug_height}
      rx="20"
    />
    for placed in spot.shape.tags key placed.tag.fact { <TagLabel placed={placed}/> }
  </g>
}

view TagLabel(placed: PlacedTag) {
  <g
    class="tag fact-{placed.tag.fact.name}"
    transform="translate({placed.corner.x} {placed.corner.y})"
  >
    <rect width={placed.width} height={tag_height} rx="7"/>
    <text x={placed.width / 2.0} y="14.5">{"{placed.tag.emoji} {placed.tag.words}".trim()}</text>
  </g>
}

fn pin_for(person: Person, leak: Leak?, is_victim: Bool) -> Text? {
  match try leak {
    :sweater => if is_victim { "🔍" } else { none }
    :secret => if person.likes_pineapple { "🍍" } else { "🚫" }
  }
}

// A keyboard or a screen reader follows people from the records, in place of 96 more stops here.
view Figure(seat: Seat, scale: F64, mood: Mood, is_faded: Bool, pin: Text?) {
  <g
    class="figure"
    role="presentation"
    filter={if is_faded { "url(#wash)" } else { "none" }}
    style.--turn={seat.person.id}
    style.transform="translate({seat.at.x * scale}px, {seat.at.y * scale}px) scale({scale})"
    data-tip={seat.person.name}
    on.click={following.toggle(seat.person)}
  >
    <Face looks={seat.person.looks} mood={mood}/>
    if pin is some(emoji) {
      <g class="pin" transform="translate(13 -14)"><circle r="8"/><text y="3.5">{emoji}</text></g>
    }
  </g>
}

view NameFlag(seat: Seat, scale: F64) {
  <g
    class="name-flag"
    style.--turn={seat.person.id}
    style.transform="translate({seat.at.x * scale}px, {seat.at.y * scale}px) scale({scale})"
  >
    <path d="M0-17l-4-5h-17a8 8 0 0 1 0-16h42a8 8 0 0 1 0 16h-17Z"/>
    <text y="-26">{seat.person.name}</text>
  </g>
}
