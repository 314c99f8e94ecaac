// Gives each plot an outline from its spot alone, so that nobody has to draw one. A field spreads
// round its spot until it meets another. Neighbors meet at a wall, and others keep a track between.
import random
import ../rules/land { PlotId, Spot }
import ../rules/village { Village }

const radius = 86.0
const corner_count = 9
const half_wall = 2.0
const half_track = 10.0
const full_turn = 6.283185307179586

pub data Point { x: F64, y: F64 }

pub fn point(spot: Spot) -> Point { Point { x: F64(spot.x), y: F64(spot.y) } }

pub fn Point.distance_to(self, other: Point) -> F64 {
  (across, down) = (other.x - @x, other.y - @y)
  (across * across + down * down).sqrt()
}

// The point that's `fraction` of the way to `other`.
pub fn Point.toward(self, other: Point, fraction: F64) -> Point {
  Point { x: @x + (other.x - @x) * fraction, y: @y + (other.y - @y) * fraction }
}

fn Point.text(self) -> Text { "{@x.to_fixed(1)} {@y.to_fixed(1)}" }

pub fn outline(village: Village, id: PlotId) -> List<Point> {
  center = point(village.plot(id).spot)
  neighbors = village.neighbors(id)
  var corners = open_field(center, Int(id))
  for other, plot in village.plots {
    rival = point(plot.spot)
    distance = center.distance_to(rival)
    if distance == 0.0 or distance > 3.0 * radius { continue }
    gap = if neighbors.has(other) { half_wall } else { half_track }
    corners = cut(corners, center, rival, max(distance / 2.0 - gap, distance / 4.0))
  }

  corners
}

// An uneven ring, which is the same each time for the same seed.
fn open_field(center: Point, seed: Int) -> List<Point> {
  var dice = random.new(u64.wrap(seed))
  List.filled_by(corner_count, corner => {
    angle = full_turn * (F64(corner) + 0.5 * dice.float()) / F64(corner_count)
    reach = radius * (0.94 + 0.16 * dice.float())
    Point { x: center.x + reach * angle.cos(), y: center.y + 0.88 * reach * angle.sin() }
  })
}

// Cuts off whatever reaches more than `limit` from the center in the direction of `rival`.
fn cut(corners: [Point], center: Point, rival: Point, limit: F64) -> List<Point> {
  distance = center.distance_to(rival)
  excess = corners.map(corner => {
    along =
      (corner.x - center.x) * (rival.x - center.x) + (corner.y - center.y) * (rival.y - center.y)
    along / distance - limit
  })

  var kept = List<Point>()
  for at, corner in corners {
    next = (at + 1) % corners.size
    if excess[at] <= 0.0 { kept.push(corner) }
    if (excess[at] <= 0.0) != (excess[next] <= 0.0) {
      kept.push(corner.toward(corners[next], excess[at] / (excess[at] - excess[next])))
    }
  }

  kept
}

// Writes an outline as an SVG path with rounded corners.
pub fn path(corners: [Point]) -> Text {
  var text = ""
  for at, corner in corners {
    before = ease(corner, corners[(at + corners.size - 1) % corners.size])
    after = ease(corner, corners[(at + 1) % corners.size])
    text.add("{if at == 0 { "M" } else { "L" }}{before.text()}Q{corner.text()} {after.text()}")
  }

  "{text}Z"
}

fn ease(corner: Point, next: Point) -> Point {
  corner.toward(next, 10.0 / max(corner.distance_to(next), 20.0))
}
