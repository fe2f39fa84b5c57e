// Converts a radiocarbon age into calendar dates, and says whether the curve was long enough.
import ./agreement { Estimate }
import ./calendar { Step }
import ./curve { Curve, Point }
import ./ranges { Distribution, Level, Range, Weight }

// An age could belong to a point of the curve if it's within this many standard deviations.
// The little extra keeps a rounding error from leaving out an age that's exactly three away.
const reach = 3.0 + 1e-7

// One part is far too small to matter, and far larger than a rounding error.
const parts_per_year = F64(1 << 26)

pub data Dates { distribution: Distribution, two_sigma: List<Range>, one_sigma: List<Range> }

pub data Calibration {
  // This is none if the age lies wholly off the curve.
  dates: Dates?,
  // Whether the sample could be older than the curve's first year, or younger than its last.
  may_be_older: Bool,
  may_be_younger: Bool,
}

pub fn Dates.ranges(self, level: Level) -> [Range] {
  match level {
    :two_sigma => @two_sigma
    :one_sigma => @one_sigma
  }
}

pub fn Calibration.is_incomplete(self) -> Bool { @may_be_older or @may_be_younger }

pub fn calibrate(estimate: Estimate, curve: Curve, step: Step) -> Calibration {
  claim if result.dates is none { result.is_incomplete() }

  claim if result.dates is some(dates) {
    dates.ranges(:two_sigma) == dates.distribution.ranges(:two_sigma, step)
      and dates.ranges(:one_sigma) == dates.distribution.ranges(:one_sigma, step)
  }

  // In a result that isn't marked, no range so much as touches an end of the curve.
  claim if result.dates is some(dates) and not result.is_incomplete() {
    every level: Level {
      every range in dates.ranges(level) {
        curve.first_year < range.first and range.last < curve.last_year()
      }
    }
  }

  // Scaling the far tail of such an age up to 100% would give a narrow range that means nothing.
  is_too_old = curve.points.all(point => misfit(estimate, point) > reach)
  is_too_young = curve.points.all(point => misfit(estimate, point) < -reach)
  if is_too_old or is_too_young {
    return Calibration { dates: none, may_be_older: is_too_old, may_be_younger: is_too_young }
  }

  distribution = weigh_years(estimate, curve)
  two_sigma = distribution.ranges(:two_sigma, step)
  one_sigma = distribution.ranges(:one_sigma, step)
  reported = two_sigma + one_sigma

  // These tests are one-sided. A curve goes on rising past its older end, so it will come to any
  // age above that end's, even one that also fits a wiggle well inside it.
  may_be_older = misfit(estimate, curve.points[0]) >= -reach
    or reported.any(range => range.first <= curve.first_year)
  may_be_younger = misfit(estimate, curve.points[curve.points.size - 1]) <= reach
    or reported.any(range => range.last >= curve.last_year())
  Calibration { dates: Dates { distribution, two_sigma, one_sigma }, may_be_older, may_be_younger }
}

// Every year of the curve is taken to be equally likely beforehand.
fn weigh_years(estimate: Estimate, curve: Curve) -> Distribution {
  // Logarithms keep the best year from underflowing, however badly it fits.
  logs = curve.points.map(point => log_likelihood(estimate, point))
  best = logs.max_by(log => log) else panic("a curve has points")
  weights = logs.map(log => to_weight((log - best).exp()))

  first = weights.find_where(weight => weight > 0) else panic("the best year has weight")
  last = weights.find_last_where(weight => weight > 0) else panic("the best year has weight")
  Distribution.new(curve.first_year + first, weights[first..last + 1])
}

fn to_weight(share_of_best: F64) -> Weight {
  scaled = (share_of_best * F64(ranges.max_weight)).round()
  scaled.to_int(0, ranges.max_weight) else panic("no year is likelier than the best")
}

fn log_likelihood(estimate: Estimate, point: Point) -> F64 {
  -misfit(estimate, point).powi(2) / 2.0 - spread(estimate, point).ln()
}

// How many standard deviations the age lies above this point of the curve.
fn misfit(estimate: Estimate, point: Point) -> F64 {
  snapped(estimate.age - point.age) / spread(estimate, point)
}

fn spread(estimate: Estimate, point: Point) -> F64 {
  (estimate.sigma * estimate.sigma + snapped(point.sigma).powi(2)).sqrt()
}

// Drops the rounding errors of averaging and of filling in a curve, so that equal fits stay equal.
fn snapped(years: F64) -> F64 { (years * parts_per_year).round() / parts_per_year }
