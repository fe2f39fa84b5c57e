// Finds the most probable years, as separate ranges that are rounded outward.
import ./calendar { Step, Year }

// A year's probability is its share of all the weights. They're whole numbers so that sums are
// exact.
pub const max_weight = 1 << 32
pub type Weight = Int where 0 <= it <= max_weight

// Any year that has no weight here has a weight of 0.
pub type Distribution {
  pub readonly first_year: Year,
  pub readonly weights: List<Weight>,
  // This is kept since there can be thousands of ranges, and each one's probability needs it.
  pub readonly total: Int,
} where first_year + weights.size - 1 <= calendar.latest
  claim @total == @weights.sum()

pub table Level | per_mille: Int | title: Str {
  two_sigma     | 954            | "95.4%"
  one_sigma     | 683            | "68.3%"
}

// Both ends are included.
pub data Range { first: Year, last: Year } where first <= last

pub fn Range.has(self, year: Int) -> Bool { @first <= year <= @last }

pub fn Distribution.new(first_year: Year, take weights: List<Weight>) -> Distribution {
  total = weights.sum()
  Distribution { first_year, weights, total }
}

pub fn Distribution.weight(self, year: Int) -> Weight { @weights.get(year - @first_year) else 0 }

// Returns the probability of a range, from 0 to 1.
pub fn Distribution.probability(self, range: Range) -> F64 {
  var weight = 0
  for year in range.first..=range.last { weight += @weight(year) }
  F64(weight) / F64(@total)
}

spec fn covers(ranges: [Range], year: Int) -> Bool {
  any range in ranges { range.first <= year <= range.last }
}

spec fn covered_weight(distribution: Distribution, ranges: [Range]) -> Int {
  range_list(0, distribution.weights.size).sum(at => {
    if covers(ranges, distribution.first_year + at) { distribution.weights[at] } else { 0 }
  })
}

// In thousandths. These are the levels that a certificate states.
spec fn stated_share(level: Level) -> Int {
  if level is :two_sigma { 954 } else { 683 }
}

spec fn exact_weight_from(weights: [Weight], least: Int) -> Int {
  weights.filter(weight => weight >= least).sum()
}

// The ranges are in order, with at least one year between each and the next.
spec fn are_separate(ranges: [Range]) -> Bool {
  every at in 1..ranges.size { ranges[at - 1].last + 1 < ranges[at].first }
}

spec fn are_round(ranges: [Range], step: Step) -> Bool {
  every range in ranges {
    calendar.is_round(range.first, step) and calendar.is_round(range.last, step)
  }
}

// Whether a year is one that reaches this weight, or is taken in by rounding one of those outward.
spec fn is_near_likely_year(distribution: Distribution, least: Int, step: Step, year: Int) -> Bool {
  any at, weight in distribution.weights {
    weight >= least and calendar.rounds_over(distribution.first_year + at, step, year)
  }
}

// Returns the region of highest density, the oldest range first.
pub fn Distribution.ranges(self, level: Level, step: Step) -> List<Range> {
  claim covered_weight(self, result) * 1000 >= stated_share(level) * @weights.sum()
  claim are_separate(result) and are_round(result, step)
  claim every at, weight in @weights {
    if weight >= cutoff(@weights, level) { covers(result, @first_year + at) }
  }

  // They hold those years, rounded outward, and no others.
  claim every year: Year {
    covers(result, year) == is_near_likely_year(self, cutoff(@weights, level), step, year)
  }

  @ranges_from(cutoff(@weights, level), step)
}

// Returns the highest weight such that the years that reach it hold the level between them. Years
// that are equally probable are therefore all in or all out.
fn cutoff(weights: [Weight], level: Level) -> Weight {
  claim exact_weight_from(weights, result) * 1000 >= stated_share(level) * weights.sum()
  claim result == max_weight
    or exact_weight_from(weights, result + 1) * 1000 < stated_share(level) * weights.sum()

  needed = level.per_mille * weights.sum()
  var enough = 0, too_high = max_weight + 1
  while too_high - enough > 1 {
    invariant exact_weight_from(weights, enough) * 1000 >= needed
    invariant too_high > max_weight or exact_weight_from(weights, too_high) * 1000 < needed

    middle = (enough + too_high) / 2
    if weight_from(weights, middle) * 1000 >= needed { enough = middle } else { too_high = middle }
  }

  enough
}

fn weight_from(weights: [Weight], least: Int) -> Int {
  weights.sum(weight => if weight >= least { weight } else { 0 })
}

// Rounds each year that reaches this weight outward, and joins the results that touch.
fn Distribution.ranges_from(self, least: Weight, step: Step) -> List<Range> {
  claim are_separate(result) and are_round(result, step)
  claim every at, weight in @weights {
    if weight >= least { covers(result, @first_year + at) }
  }

  claim every year: Year {
    covers(result, year) == is_near_likely_year(self, least, step, year)
  }

  var found = List<Range>()
  for at, weight in @weights {
    invariant every range in found { range.first < @first_year + at }

    if weight < least { continue }
    year = @first_year + at
    (first, last) = (calendar.round_earlier(year, step), calendar.round_later(year, step))
    if found.last() is some(previous) and first <= previous.last + 1 {
      found[found.size - 1] = Range { first: previous.first, last: max(previous.last, last) }
    } else {
      found.push(Range { first, last })
    }
  }

  found
}
