// Where the parts of a floor go in its drawing, whose center is at 0, 0.
import ./floor { Floor, Spot }

const spacing = 170.0
const margin = 78.0

// A small office is given room around it, so that its people aren't drawn huge.
const least_side = 500.0

pub data Point { x: F64, y: F64 }

pub data Layout { desks: List<Point>, hubs: List<Point>, width: F64, height: F64 }

// On a narrow screen, a floor that's wider than it's tall is stood on its end.
pub fn Layout.new(floor: Floor, is_narrow: Bool) -> Layout {
  points = (floor.desks + floor.hubs).map(point_of)
  (center_x, width) = span(points.map(it => it.x))
  (center_y, height) = span(points.map(it => it.y))
  center = Point { x: center_x, y: center_y }
  is_turned = is_narrow and width > height
  Layout {
    desks: floor.desks.map(spot => place(spot, center, is_turned)),
    hubs: floor.hubs.map(spot => place(spot, center, is_turned)),
    width: if is_turned { height } else { width },
    height: if is_turned { width } else { height },
  }
}

// The point that's a fraction of the way to `other`.
pub fn Point.toward(self, other: Point, fraction: F64) -> Point {
  Point { x: @x + (other.x - @x) * fraction, y: @y + (other.y - @y) * fraction }
}

pub fn point_of(spot: Spot) -> Point {
  row_height = (spacing * 0.75.sqrt()).round()
  Point { x: F64(spot.column) * spacing / 2.0, y: F64(spot.row) * row_height }
}

fn place(spot: Spot, center: Point, is_turned: Bool) -> Point {
  point = point_of(spot)
  (x, y) = (point.x - center.x, point.y - center.y)
  if is_turned { Point { x: y, y: x } } else { Point { x, y } }
}

// The middle of some coordinates, and the room that they need.
fn span(values: [F64]) -> (F64, F64) {
  low = values.min() else panic("a floor is empty")
  high = values.max() else panic("a floor is empty")
  ((low + high) / 2.0, max(high - low + 2.0 * margin, least_side))
}
