// Draws the crowd in its huddles.
import ./face { Face, mood_in }
import ./huddle_shape { PlacedTag, tag_height }
import ./huddles { Lens }
import ./layout { Seat, Spot }
import ./puzzle { Outcome }
import ./wording

// These follow the page's grid in style.css. They needn't be exact, since the drawing scales to
// fit.
const narrowest_two_columns = 900
const width_around_floor = 490
const height_around_floor = 205
const narrow_width_around_floor = 34
const narrow_height_around_floor = 110
const smallest_side = 150

var window_size = Window.size()

task follow_window {
  loop {
    await Window.wait_for(["resize"])
    @window_size = Window.size()
  }
}

fn floor_size(window: (Int, Int)) -> (F64, F64) {
  (width, height) = window
  (across, down) = if width < narrowest_two_columns {
    (width - narrow_width_around_floor, height / 2 - narrow_height_around_floor)
  } else {
    (width - width_around_floor, height - height_around_floor)
  }

  (F64(max(across, smallest_side)), F64(max(down, smallest_side)))
}

pub view Stage(outcome: Outcome) {
  live size = floor_size(@window_size)
  live floor = layout.arrange(outcome.huddles, outcome.lens, @size.0, @size.1)

  <svg
    class="floor"
    viewBox="0 0 {@floor.width} {@floor.height}"
    role="group"
    aria-label="The crowd, in {outcome.huddles.size.with_noun("huddle", "huddles")}"
  >
    <g transform="scale({@floor.scale})">
      // A rug that has changed gets a new key, so that it fades in under the arriving people.
      for spot in @floor.spots key "{spot.top.x} {spot.top.y} {spot.huddle.size()}" {
        <Rug spot={spot} lens={outcome.lens} goal={outcome.goal}/>
      }
    </g>
    for seat in @floor.seats key seat.person.id {
      <Figure seat={seat} scale={@floor.scale} goal={outcome.goal}/>
    }
  </svg>
}

view Rug(spot: Spot, lens: Lens, goal: Int) {
  live description = wording.describe_huddle(spot.huddle, lens)

  <g
    class="huddle is-{mood_in(spot.huddle.size(), goal).name}"
    transform="translate({spot.top.x} {spot.top.y})"
    role="img"
    aria-label={@description}
    data-tip={@description}
  >
    <rect
      class="rug"
      x={-spot.shape.rug_width / 2.0}
      width={spot.shape.rug_width}
      height={spot.shape.rug_height}
      rx="20"
    />
    for placed in spot.shape.tags key placed.tag.fact { <TagLabel placed={placed}/> }
  </g>
}

view TagLabel(placed: PlacedTag) {
  <g
    class="tag fact-{placed.tag.fact.name}"
    transform="translate({placed.corner.x} {placed.corner.y})"
  >
    <rect width={placed.width} height={tag_height} rx="7"/>
    <text x={placed.width / 2.0} y="14.5">{"{placed.tag.emoji} {placed.tag.words}".trim()}</text>
  </g>
}

view Figure(seat: Seat, scale: F64, goal: Int) {
  <g
    class="figure"
    style.--turn={seat.person.id}
    style.transform="translate({seat.at.x * scale}px, {seat.at.y * scale}px) scale({scale})"
    data-tip={seat.person.name}
  >
    <Face looks={seat.person.looks} mood={mood_in(seat.huddle_size, goal)}/>
  </g>
}
