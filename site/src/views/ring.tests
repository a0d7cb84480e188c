test "an arrow runs from the edge of one dog to the edge of the next" {
  // The bend is 14 above the middle, so the arrow leaves along a 48, 14, 50 triangle.
  drawn = arrow(Point { x: 152.0, y: 160.0 }, Point { x: 248.0, y: 160.0 })
  expect drawn.shaft == "M176.0 153.0Q200.0 146.0 214.4 150.2"
  expect drawn.head.starts_with("M224.0 153.0L")
}

test "no arrow passes behind a third dog" {
  size = each(4..=10)
  places = all_dogs(size).map(dog => place(dog, size))
  for from in places {
    for to in places.filter(other => other != from) {
      bend = bend_between(from, to)
      for step in 0..=20 {
        point = part_way(part_way(from, bend, step), part_way(bend, to, step), step)
        expect places.all(
          other => other == from or other == to or other.distance(point) > clearance
        )
      }
    }
  }
}

fn part_way(from: Point, to: Point, twentieths: Int) -> Point {
  from.toward(to, from.distance(to) * F64(twentieths) / 20.0)
}

test "each dog is found at its own place, and none in the middle" {
  size = each(4..=10)
  expect all_dogs(size).all(dog => dog_at(place(dog, size), size) == dog)
  expect dog_at(middle, size) is none
}
