import ./crowd { CrowdNumber, CrowdSize }
import ./examples { Change, blur_from, facts_except }

fn is_on_rug(at: Point, spot: Spot) -> Bool {
  (at.x - spot.top.x).abs() < spot.shape.rug_width / 2.0
    and spot.top.y < at.y < spot.top.y + spot.shape.rug_height
}

fn are_apart(a: Spot, b: Spot) -> Bool {
  (a.top.x - b.top.x).abs() >= (a.shape.width + b.shape.width) / 2.0
    or a.top.y + a.shape.height <= b.top.y
    or b.top.y + b.shape.height <= a.top.y
}

fn is_inside(spot: Spot, floor: Floor) -> Bool {
  half = spot.shape.width / 2.0
  half <= spot.top.x <= floor.width / floor.scale - half
    and 0.0 <= spot.top.y <= floor.height / floor.scale - spot.shape.height
}

test "everyone stands on their own huddle's rug, and no huddle overlaps another or the edge" (
  number: CrowdNumber,
  size: CrowdSize,
  hidden: [Bool; 4],
  changes: List<Change>,
  is_phone: Bool,
) {
  people = crowd.invent(number, size)
  lens = Lens { visible: facts_except(hidden), blur: blur_from(changes) }
  (width, height) = if is_phone { (300.0, 150.0) } else { (900.0, 500.0) }
  floor = arrange(huddles.gather(people, lens), lens, width, height)

  expect floor.seats.map(seat => seat.person) == people
  for i, spot in floor.spots {
    expect is_inside(spot, floor)
    expect floor.spots[..i].all(other => are_apart(spot, other))
    for person in spot.huddle.members {
      seat = floor.seats[person.id]
      expect is_on_rug(seat.at, spot) and seat.huddle_size == spot.huddle.size()
    }
  }
}
