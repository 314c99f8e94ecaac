// Why plots that share a leader are just those that make one stretch.
part of wind

// Each bare plot has a leader in its own stretch, and bare neighbors have the same one.
spec fn are_leaders(village: Village, year: Year, leader_of: Map<PlotId, PlotId>) -> Bool {
  leader_of.keys() == village.plots.keys().filter(id => lies_bare(village, year, id))
    and every id: PlotId { leader_of.has(id) == lies_bare(village, year, id) }
    and every id, leader in leader_of { are_joined(village, year, id, leader) }
    and every border in village.borders {
      if leader_of.has(border.one) and leader_of.has(border.other) {
        leader_of[border.one] == leader_of[border.other]
      }
    }
}

spec fn led_by(leader: PlotId, leader_of: Map<PlotId, PlotId>, plots: [PlotId]) -> [PlotId] {
  plots.filter(id => leader_of.get(id) == leader)
}

// Each plot that's done is in its leader's group, and each group's area is right.
spec fn are_gathered(
  village: Village,
  leader_of: Map<PlotId, PlotId>,
  done: [PlotId],
  stretches: Map<PlotId, Stretch>,
) -> Bool {
  every leader: PlotId {
    if stretches.get(leader) is some(stretch) {
      stretch.plots == led_by(leader, leader_of, done)
        and stretch.plots.size > 0
        and stretch.area == area_of(village, stretch.plots)
    } else {
      led_by(leader, leader_of, done).is_empty()
    }
  }
}

// Once every bare plot is with its leader, the groups over the limit are the exposed stretches.
proof fn gathered_are_the_stretches(
  village: Village,
  year: Year,
  leader_of: Map<PlotId, PlotId>,
  stretches: Map<PlotId, Stretch>,
  exposed: [Stretch],
) {
  require are_leaders(village, year, leader_of)
  require are_gathered(village, leader_of, leader_of.keys(), stretches)
  require exposed
    == stretches.values().filter(stretch => stretch.area > village.rules.largest_bare_stretch)
  claim every stretch in exposed {
    stretch.area == area_of(village, stretch.plots)
      and not stretch.plots.is_empty()
      and every id in stretch.plots { stretch.plots == stretch_around(village, year, id) }
  }

  claim every at, stretch in exposed {
    every earlier in exposed[..at] { earlier.plots != stretch.plots }
  }

  claim every id: PlotId {
    exposed.any(stretch => stretch.plots.has(id))
      == (area_of(village, stretch_around(village, year, id)) > village.rules.largest_bare_stretch)
  }

  leaders_mark_stretches(village, year, leader_of)
  prove every leader, stretch in stretches {
    every id in stretch.plots {
      leader_of.get(id) == leader and stretch.plots == stretch_around(village, year, id)
    }
  }

  prove every id, leader in leader_of {
    stretches.get(leader) is some(stretch) and stretch.plots.has(id)
  }

  prove every id: PlotId {
    leader_of.has(id) or stretch_around(village, year, id).is_empty()
  }

  prove every at, stretch in stretches.values() {
    leader_of.get(stretch.plots[0]) == stretches.keys()[at]
  }

  prove every at, stretch in stretches.values() {
    every earlier in 0..at { stretches.values()[earlier].plots != stretch.plots }
  }

  prove every id, leader in leader_of {
    stretches[leader].area == area_of(village, stretch_around(village, year, id))
      and stretches.values().has(stretches[leader])
  }

  prove every id, leader in leader_of {
    stretches[leader].area <= village.rules.largest_bare_stretch
      or exposed.any(stretch => stretch.plots.has(id))
  }
}

proof fn leaders_mark_stretches(village: Village, year: Year, leader_of: Map<PlotId, PlotId>) {
  require are_leaders(village, year, leader_of)
  claim every id, leader in leader_of {
    led_by(leader, leader_of, leader_of.keys()) == stretch_around(village, year, id)
  } by {
    leader_marks_stretch(village, year, leader_of, id)
  }
}

// The plots with one leader are a sheltered part, so no plot outside them is joined to them.
proof fn leader_marks_stretch(
  village: Village,
  year: Year,
  leader_of: Map<PlotId, PlotId>,
  id: PlotId,
) {
  require are_leaders(village, year, leader_of) and leader_of.has(id)

  spec leader = leader_of[id]
  spec part = led_by(leader, leader_of, leader_of.keys())
  claim part == stretch_around(village, year, id)

  prove every other: PlotId { part.has(other) == (leader_of.get(other) == leader) }
  prove is_sheltered(village, year, part)

  filter_twice(village, year, leader_of, id, village.plots.keys())
}

// Picking the bare plots, and then one leader's, keeps the village's order.
proof fn filter_twice(
  village: Village,
  year: Year,
  leader_of: Map<PlotId, PlotId>,
  id: PlotId,
  ids: [PlotId],
) {
  require leader_of.has(id)
  require every other in ids {
    are_joined(village, year, id, other)
      == (lies_bare(village, year, other) and leader_of.get(other) == leader_of[id])
  }

  claim led_by(leader_of[id], leader_of, ids.filter(it => lies_bare(village, year, it)))
    == ids.filter(other => are_joined(village, year, id, other))

  if ids.size > 0 { filter_twice(village, year, leader_of, id, ids[1..]) }
}

// A list that has two plots has at least their two areas.
proof fn holds_both(village: Village, plots: [PlotId], one: PlotId, other: PlotId) {
  require one != other
  claim area_of(village, plots)
    >= (if plots.has(one) { area_of(village, [one]) } else { 0 })
      + (if plots.has(other) { area_of(village, [other]) } else { 0 })

  if plots.size > 0 { holds_both(village, plots[1..], one, other) }
}
