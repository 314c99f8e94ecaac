import ../../rules/helpers { Few, Sketch }
import ./drafts { drafted }
import ./villages { with_a_borrower }

test "whatever the land needs, no draft reduces a planned loan on a plot that it leaves sown" (
  sketch: Sketch,
  share: Few,
) {
  village = with_a_borrower(sketch, share, false)
  planned = drafted(village).plan.shared.village
  for id, plot in village.plots {
    for year in village.start..village.end {
      if planned.use_of(id, year) != :sown { continue }
      for it in loans.parts_of(plot, year) {
        expect loans.portion(planned.plot(id), year, it.to) >= it.area
      }
    }
  }
}
