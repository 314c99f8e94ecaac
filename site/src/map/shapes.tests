import ../rules/land { Household }

fn pair(apart: Int, are_neighbors: Bool) -> (List<Point>, List<Point>) {
  var village = Village("Test", 2030, 1)
  owner = village.add_household(Household { name: "Owner", share: 1 })
  west = village.add_plot("West", owner, 1, Spot { x: 0, y: 0 })
  east = village.add_plot("East", owner, 1, Spot { x: apart, y: 0 })
  if are_neighbors { village.set_neighbors(west, [east]) }
  (outline(village, west), outline(village, east))
}

fn gap(west: [Point], east: [Point]) -> Text {
  west_edge = west.max_by(corner => corner.x) else panic("it has no corners")
  east_edge = east.min_by(corner => corner.x) else panic("it has no corners")
  (east_edge.x - west_edge.x).to_fixed(0)
}

test "neighbors meet at a wall, and other fields keep a track between them" {
  (west, east) = pair(120, true)
  expect gap(west, east) == "4"
  (left, right) = pair(120, false)
  expect gap(left, right) == "20"
}

test "a field is still drawn when another is on top of it" {
  (west, east) = pair(each(0, 1, 10), false)
  expect west.size >= 3 and east.size >= 3 and not path(west).contains("NaN")
}
