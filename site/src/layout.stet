// Spreads the huddles over the floor in rows, as large as they'll fit.
import ./crowd { Person }
import ./huddle_shape { Point, Shape, shape }
import ./huddles { Huddle, Lens }
import ./wording

const gap = 12.0
const widest_extra_gap = 20.0
const largest_scale = 2.4
const smallest_scale_for_words = 0.8
const smallest_scale_for_tags = 0.6

pub data Spot { huddle: Huddle, shape: Shape, top: Point }
pub data Seat { person: Person, at: Point, huddle_size: Int }

// Spots and seats are in the huddles' own units, which `scale` turns into the floor's.
pub data Floor { width: F64, height: F64, scale: F64, spots: List<Spot>, seats: List<Seat> }

pub fn arrange(huddles: [Huddle], lens: Lens, width: F64, height: F64) -> Floor {
  by_size = huddles.sorted_by(huddle => (-huddle.size(), shared_values(huddle, lens)))
  shapes = readable_shapes(by_size, lens, width, height)
  scale = fitting_scale(shapes, width, height)
  tops = spread(into_rows(shapes, width / scale), width / scale, height / scale)
  spots =
    List.filled_by(tops.size, i => Spot { huddle: by_size[i], shape: shapes[i], top: tops[i] })
  Floor { width, height, scale, seats: seats_in(spots), spots }
}

// Tags that would be too small to read lose their words, and then go altogether.
fn readable_shapes(huddles: [Huddle], lens: Lens, width: F64, height: F64) -> List<Shape> {
  for (is_brief, smallest) in [(false, smallest_scale_for_words), (true, smallest_scale_for_tags)] {
    shapes = huddles.map(each => shape(each.size(), wording.tags(each.first(), lens, is_brief)))
    if fitting_scale(shapes, width, height) >= smallest { return shapes }
  }

  huddles.map(each => shape(each.size(), []))
}

fn shared_values(huddle: Huddle, lens: Lens) -> List<Int> {
  lens.visible.map(fact => lens.blur.grouping(fact).leaders[huddle.first().value(fact)])
}

fn fitting_scale(shapes: [Shape], width: F64, height: F64) -> F64 {
  widest = shapes.map(each => each.width).max() else 0.0
  var scale = min(largest_scale, width / (widest + gap))
  while total_height(into_rows(shapes, width / scale)) > height / scale { scale *= 0.97 }

  scale
}

data Row { widths: List<F64>, height: F64 }

fn Row.width(self) -> F64 { @widths.sum(width => width + gap) }

fn total_height(rows: [Row]) -> F64 { rows.sum(row => row.height + gap) }

fn into_rows(shapes: [Shape], width: F64) -> List<Row> {
  var rows = List<Row>()
  for next in shapes {
    fits = rows.last() is some(last) and last.width() + next.width + gap <= width
    if not fits { rows.push(Row { widths: [], height: 0.0 }) }
    edit row = rows[rows.size - 1]
    row.widths.push(next.width)
    row.height = max(row.height, next.height)
  }

  rows
}

// Returns the middle of each huddle's top edge, with the spare room shared out evenly.
fn spread(rows: [Row], width: F64, height: F64) -> List<Point> {
  var tops = List<Point>()
  spare_height = (height - total_height(rows)) / F64(rows.size + 1)
  var y = spare_height + gap / 2.0
  for row in rows {
    spare_width = min((width - row.width()) / F64(row.widths.size + 1), widest_extra_gap)
    var x = (width - row.width() - spare_width * F64(row.widths.size - 1) + gap) / 2.0
    for each in row.widths {
      tops.push(Point { x: x + each / 2.0, y })
      x += each + gap + spare_width
    }

    y += row.height + gap + spare_height
  }

  tops
}

// The seats stay in the crowd's order, since a face that's moved in the document stops gliding.
fn seats_in(spots: [Spot]) -> List<Seat> {
  var seats = List<Seat>()
  for spot in spots {
    for i, person in spot.huddle.members {
      at = Point { x: spot.top.x + spot.shape.faces[i].x, y: spot.top.y + spot.shape.faces[i].y }
      seats.push(Seat { person, at, huddle_size: spot.huddle.size() })
    }
  }

  seats.sorted_by(seat => seat.person.id)
}
