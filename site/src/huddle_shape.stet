// Poses one huddle as for a group photo: rows of faces on a rug, with its tags underneath.
import ./wording { Tag }

pub const tag_height = 20.0
const tag_gap = 3.0
const face_spacing = 40.0
const row_spacing = 37.0
const side_margin = 32.0
const top_margin = 34.0
const bottom_margin = 38.0
const narrowest_tag_line = 80.0

pub data Point { x: F64, y: F64 }
pub data PlacedTag { tag: Tag, corner: Point, width: F64 }

// Every x is measured from the huddle's middle, and every y from its top.
pub data Shape {
  width: F64,
  height: F64,
  rug_width: F64,
  rug_height: F64,
  faces: List<Point>,
  tags: List<PlacedTag>,
}

pub fn shape(size: Int, tags: [Tag]) -> Shape {
  rows = row_sizes(size)
  faces = place_faces(rows)
  rug_width = 2.0 * ((faces.map(face => face.x).max() else 0.0) + side_margin)
  rug_height = F64(rows.size - 1) * row_spacing + top_margin + bottom_margin
  lines = wrap(tags, max(rug_width, narrowest_tag_line))
  Shape {
    width: max(rug_width, lines.map(line => line_width(line)).max() else 0.0),
    height: rug_height + F64(lines.size) * (tag_height + tag_gap),
    rug_width,
    rug_height,
    faces,
    tags: place_tags(lines, rug_height + tag_gap),
  }
}

// Shares the people out among as many rows as keep the huddle wider than it's tall.
fn row_sizes(size: Int) -> List<Int> {
  var count = 1
  while size > count * (2 * count + 1) { count += 1 }
  List.filled_by(count, row => (size + row) / count)
}

fn place_faces(rows: [Int]) -> List<Point> {
  var faces = List<Point>()
  for row, size in rows {
    // Each row looks out between the heads of the one in front.
    stagger = F64((size + row) % 2) / 2.0
    for seat in 0..size {
      x = (F64(seat) + stagger - F64(size - 1) / 2.0) * face_spacing
      faces.push(Point { x, y: top_margin + F64(row) * row_spacing })
    }
  }

  across = faces.map(face => face.x)
  middle = ((across.min() else 0.0) + (across.max() else 0.0)) / 2.0
  faces.map(face => Point { ..face, x: face.x - middle })
}

// SVG can't size a box to its text, so this is a generous guess for a 12px font.
fn tag_width(tag: Tag) -> F64 {
  8.0
    + 16.0 * F64(tag.emoji.char_count())
    + 7.8 * F64(tag.words.char_count())
    + (if tag.words.is_empty() { 0.0 } else { 6.0 })
}

fn line_width(line: [Tag]) -> F64 { line.sum(tag => tag_width(tag) + tag_gap) - tag_gap }

fn wrap(tags: [Tag], width: F64) -> List<List<Tag>> {
  var lines = List<List<Tag>>()
  for tag in tags {
    fits = lines.last() is some(line) and line_width(line) + tag_gap + tag_width(tag) <= width
    if fits { lines[lines.size - 1].push(tag) } else { lines.push([tag]) }
  }

  lines
}

fn place_tags(lines: [List<Tag>], top: F64) -> List<PlacedTag> {
  var placed = List<PlacedTag>()
  for number, line in lines {
    var x = -line_width(line) / 2.0
    y = top + F64(number) * (tag_height + tag_gap)
    for tag in line {
      placed.push(PlacedTag { tag, corner: Point { x, y }, width: tag_width(tag) })
      x += tag_width(tag) + tag_gap
    }
  }

  placed
}
