// The geometry of the map, on which the dogs stand in a ring.
import math { tau }
import ../rules/ear { Dog, all_dogs }

pub const width = 400.0
pub const height = 320.0

// An arrow stops this far from the middle of a dog, and a drag counts if it ends within `reach`.
const clearance = 25.0
const reach = 36.0

pub data Point { x: F64, y: F64 }

const middle = Point { x: width / 2.0, y: height / 2.0 }

fn Point.distance(self, other: Point) -> F64 { (other.x - @x).hypot(other.y - @y) }

fn Point.toward(self, other: Point, length: F64) -> Point {
  part = length / max(@distance(other), 1.0)
  Point { x: @x + (other.x - @x) * part, y: @y + (other.y - @y) * part }
}

// The point that's `length` to the left, for someone who stands here and faces `other`.
fn Point.aside(self, other: Point, length: F64) -> Point {
  ahead = @toward(other, length)
  Point { x: @x + ahead.y - @y, y: @y - ahead.x + @x }
}

fn Point.text(self) -> Text { "{@x.to_fixed(1)} {@y.to_fixed(1)}" }

// The dogs go clockwise from the top.
pub fn place(dog: Dog, size: Size) -> Point {
  angle = tau * F64(dog) / F64(size)
  Point { x: middle.x + 158.0 * angle.sin(), y: middle.y - 120.0 * angle.cos() }
}

pub fn dog_at(point: Point, size: Size) -> Dog? {
  nearest =
    try all_dogs(size).min_by(dog => place(dog, size).distance(point).to_int_clamped(0, 9999))
  if place(nearest, size).distance(point) <= reach { nearest } else { none }
}

// These are SVG paths.
pub data Arrow { shaft: Text, head: Text }

pub fn arrow(from: Point, to: Point) -> Arrow {
  bend = bend_between(from, to)
  (start, tip) = (from.toward(bend, clearance), to.toward(bend, clearance))
  neck = to.toward(bend, clearance + 10.0)
  Arrow {
    shaft: "M{start.text()}Q{bend.text()} {neck.text()}",
    head: "M{tip.text()}L{neck.aside(tip, 4.8).text()}L{neck.aside(tip, -4.8).text()}Z",
  }
}

// An arrow bows toward the middle, to miss the dogs between its ends. It also bows to its left, so
// that two dogs who listen to each other get two separate arrows.
fn bend_between(from: Point, to: Point) -> Point {
  halfway = from.toward(to, from.distance(to) / 2.0)
  halfway.toward(middle, halfway.distance(middle) * 0.3).aside(to, 14.0)
}
