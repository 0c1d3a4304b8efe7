// The geometry of the drawings: coastlines, and the course between two islands.
import random

const turn = 6.283185307179586

pub data Point { x: F64, y: F64 }

pub fn Point.text(self) -> Text { "{@x.to_fixed(1)},{@y.to_fixed(1)}" }

// A polygon's points, for a wobbly ellipse round the origin. One seed always gives one shape.
pub fn coastline(seed: Int, half_width: F64, half_height: F64) -> Text {
  var rng = random.new(seed)
  phases = List.filled_by(3, _ => rng.float() * turn)
  points = List.filled_by(72, step => {
    angle = F64(step) / 72.0 * turn
    reach = 1.0
      + 0.07 * (3.0 * angle + phases[0]).sin()
      + 0.05 * (5.0 * angle + phases[1]).sin()
      + 0.025 * (8.0 * angle + phases[2]).sin()
    Point { x: half_width * reach * angle.cos(), y: half_height * reach * angle.sin() }
  })

  points.map(it => it.text()).join(" ")
}

// A course swings to one side of the straight line and then to the other, by `sway`.
pub data Course { from: Point, to: Point, sway: F64 }

// The point that's this share of the way along, from 0 to 1.
pub fn Course.at(self, share: F64) -> Point {
  Point {
    x: @from.x + (@to.x - @from.x) * share,
    y: @from.y + (@to.y - @from.y) * share + @sway * (share * turn).sin(),
  }
}

// A polyline's points, for the stretch between two shares of the way.
pub fn Course.stretch(self, start: F64, end: F64) -> Text {
  List.filled_by(33, step => @at(start + (end - start) * F64(step) / 32.0).text()).join(" ")
}

// How much of a leg these miles are. The boat stops at the island, however many there are.
pub fn share_of(miles: Int, leg_length: Int) -> F64 { min(F64(miles) / F64(leg_length), 1.0) }

test "a course joins its two ends" {
  course = Course { from: Point { x: 0.0, y: 100.0 }, to: Point { x: 400.0, y: 20.0 }, sway: 10.0 }
  along = [0, 5, 20, 25].map(miles => course.at(share_of(miles, 20)).text())
  expect along == ["0.0,100.0", "100.0,90.0", "400.0,20.0", "400.0,20.0"]
}

expect coastline(1, 90.0, 30.0) == coastline(1, 90.0, 30.0)
expect coastline(1, 90.0, 30.0) != coastline(2, 90.0, 30.0)
