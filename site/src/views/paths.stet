// The outlines that the charts draw. One unit across is a day, and y counts up from the ground.
import ../rules/curve { Curve }

// Less than this is too little to see, and is drawn as none.
const least_visible = 0.005

// This is exactly the shape of `Curve.height`.
pub fn hump_path(curve: Curve) -> Text {
  top = Knot { x: F64(curve.peak) + 0.5, y: 1.0 }
  rise = segment(on_ground(curve.first), top)
  fall = segment(top, on_ground(curve.last + 1))
  "M{curve.first},0 {rise}{fall.trim()}"
}

// A smooth line through the middle of each day. It never overshoots a value, and it leaves the
// ground at the edge of a day, so a day that expects nothing has nothing drawn over it.
pub fn wave_path(cases: [F64]) -> Text {
  values = cases.map(value => if value < least_visible { 0.0 } else { value })
  var path = ""
  for day, value in values {
    if value == 0.0 { continue }
    knot = knot_at(values, day)
    if day > 0 and values[day - 1] > 0.0 {
      path += segment(knot_at(values, day - 1), knot)
    } else {
      path += "M{day},0 " + segment(on_ground(day), knot)
    }

    if day == values.size - 1 {
      path += "H{values.size} V0 "
    } else if values[day + 1] == 0.0 {
      path += segment(knot, on_ground(day + 1))
    }
  }

  path.trim()
}

data Knot { x: F64, y: F64, slope: F64 = 0.0 }

fn on_ground(x: Int) -> Knot { Knot { x: F64(x), y: 0.0 } }

// The harmonic mean of the slopes on either side keeps the line between its neighbors.
fn knot_at(values: [F64], day: Int) -> Knot {
  y = values[day]
  (before, after) = (y - (values.get(day - 1) else 0.0), (values.get(day + 1) else y) - y)
  slope = if before * after > 0.0 { 2.0 * before * after / (before + after) } else { 0.0 }
  Knot { x: F64(day) + 0.5, y, slope }
}

fn segment(from: Knot, to: Knot) -> Text {
  third = (to.x - from.x) / 3.0
  leaving = point(from.x + third, from.y + from.slope * third)
  arriving = point(to.x - third, to.y - to.slope * third)
  "C{leaving} {arriving} {point(to.x, to.y)} "
}

fn point(x: F64, y: F64) -> Text { "{x.to_fixed(2)},{y.to_fixed(2)}" }

expect wave_path([0.0, 0.001, 0.0]) == ""

expect wave_path([0.0, 3.0, 0.0])
  == "M1,0 C1.17,0.00 1.33,3.00 1.50,3.00 C1.67,3.00 1.83,0.00 2.00,0.00"

expect wave_path([1.0, 4.0])
  == "M0,0 C0.17,0.00 0.33,0.75 0.50,1.00 C0.83,1.50 1.17,4.00 1.50,4.00 H2 V0"
