import ../rules/helpers { Few, Sketch, village_from }
import ../rules/land { Use }

test "a trial agrees with a whole review, as changes are made and taken back" (
  sketch: Sketch,
  moves: [(Few, Few, Use); 4],
) {
  village = village_from(sketch)
  var trial = Trial(village), steps = List<Step>()
  for (plot, offset, use) in moves {
    year = village.start + offset % 5
    steps.push(trial.make(Change { plot: village.plots.keys()[plot], year, season: use.season() }))
    expect trial.reviews == review.review_plan(trial.village)
  }

  while steps.pop() is some(step) { trial.take_back(step) }

  expect trial == Trial(village)
}
