// The part of the ground that the map shows.
import ../rules/land { Coordinate, Spot }

const margin = 100
const least_width = 1100

// The sky and the salt flat take this fraction of the frame's width, along its top.
const horizon = 0.055

pub data Frame { left: F64, top: F64, width: F64, height: F64 }

// A wide frame with every spot well inside it.
pub fn around(spots: [Spot]) -> Frame {
  (left, right) = span(spots.map(spot => spot.x))
  (top, bottom) = span(spots.map(spot => spot.y))
  width = max(max(right - left, F64(least_width)), 1.9 * (bottom - top))
  ground = max(bottom - top, 0.25 * width)
  Frame {
    left: (left + right - width) / 2.0,
    top: (top + bottom - ground) / 2.0 - horizon * width,
    width,
    height: ground + horizon * width,
  }
}

fn span(values: [Int]) -> (F64, F64) {
  (F64((values.min() else 0) - margin), F64((values.max() else 0) + margin))
}

// The spot that's at these fractions of the frame's width and height, kept on the ground.
pub fn Frame.spot_at(self, across: F64, down: F64) -> Spot {
  x = @left + across.clamp(0.0, 1.0) * @width
  y = @top + (down * @height).clamp(horizon * @width, @height)
  Spot { x: coordinate(x), y: coordinate(y) }
}

fn coordinate(value: F64) -> Coordinate {
  value.round().to_int_clamped(-land.map_limit, land.map_limit)
}
