// Finds room on the map for a new plot.
import ../rules/land { PlotId, Spot }
import ../rules/village { Village }
import ./shapes

// The six places round a plot, in a honeycomb.
const steps = [(130, 0), (65, 113), (-65, 113), (-130, 0), (-65, -113), (65, -113)]
const least_distance = 110.0

pub fn spot_at(x: Int, y: Int) -> Spot {
  Spot { x: x.clamp(-land.map_limit, land.map_limit), y: y.clamp(-land.map_limit, land.map_limit) }
}

// Returns the free spot that's nearest to these neighbors, or to the whole village if there are
// none.
pub fn free_spot(village: Village, neighbors: [PlotId]) -> Spot {
  taken = village.plots.values().map(plot => plot.spot)
  near = neighbors.filter_map(id => village.plots.get(id)?.spot)
  var free = List<Spot>()
  for spot in taken {
    for (across, down) in steps {
      candidate = spot_at(spot.x + across, spot.y + down)
      if taken.all(other => distance(candidate, other) >= least_distance) { free.push(candidate) }
    }
  }

  best = free.min_by(spot => {
    if near.is_empty() {
      taken.sum(other => remoteness(spot, other, 6))
    } else {
      near.sum(other => remoteness(spot, other, 1))
    }
  })

  best else Spot { x: 0, y: 0 }
}

fn distance(one: Spot, other: Spot) -> F64 { shapes.point(one).distance_to(shapes.point(other)) }

// A high `flatness` makes a village grow sideways, to suit the map's shape.
fn remoteness(one: Spot, other: Spot, flatness: Int) -> Int {
  (one.x - other.x).pow(2) + flatness * (one.y - other.y).pow(2)
}

test "a new plot goes beside its neighbors, and never on top of another" {
  var village = Village("Test", 2030, 1)
  owner = village.add_household(land.Household { name: "Owner", share: 1 })
  for _ in 0..12 {
    _ = village.add_plot("Plot", owner, 1, free_spot(village, []))
  }

  expect Set.of(village.plots.values().map(plot => plot.spot)).size == 12
  last = village.plots.keys()[11]
  expect distance(free_spot(village, [last]), village.plot(last).spot) < 135.0
}
