// How well an area meets a need. The best fit is the smallest that's enough, or else the largest.

// The best sorts first. A ranking that has other things to weigh puts them between the two fields.
pub data Fit is Ordered { is_too_small: Bool, gap: Int }

pub fn Fit.new(area: Int, need: Int) -> Fit {
  Fit { is_too_small: area < need, gap: (area - need).abs() }
}

expect [10, 90, 300, 120, 100, 50].sorted_by(area => Fit(area, 100)) == [100, 120, 300, 90, 50, 10]
