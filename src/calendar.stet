// Calendar years, their BC and AD labels, and rounding them outward.

// These are 100000 BC and AD 100000, far beyond radiocarbon's reach.
pub const earliest = -99_999
pub const latest = 100_000

// An astronomical year, so that years can be subtracted: 1 is AD 1, 0 is 1 BC and -1 is 2 BC. Only
// a Label is ever shown.
pub type Year = Int where earliest <= it <= latest

// "Before present" counts back from this year.
pub const present = 1950

// There is no year zero, so a Label can't hold one.
type YearNumber = Int where 1 <= it <= latest
pub type Label = bc(YearNumber) | ad(YearNumber)

pub table Step | years: Int {
  one          | 1
  five         | 5
  ten          | 10
}

// The number in a year's label.
pub spec fn number_of(year: Int) -> Int {
  claim result >= 1

  if year > 0 { year } else { 1 - year }
}

pub fn label(year: Year) -> Label {
  claim result.year() == year

  if year >= 1 { :ad(year) } else { :bc(1 - year) }
}

pub fn Label.number(self) -> YearNumber {
  match self {
    :bc(number) | :ad(number) => number
  }
}

pub fn Label.year(self) -> Year {
  match self {
    :bc(number) => 1 - number
    :ad(number) => number
  }
}

pub fn year_text(year: Year) -> Text {
  claim result == if year > 0 { "AD {number_of(year)}" } else { "{number_of(year)} BC" }

  match label(year) {
    :bc(number) => "{number} BC"
    :ad(number) => "AD {number}"
  }
}

pub spec fn span_words(first: Int, last: Int) -> [u8] {
  (from, to) = (number_of(first), number_of(last))
  if first <= 0 < last { return "{from} cal BC – cal AD {to}" }
  if first == last {
    return if first > 0 { "cal AD {from}" } else { "{from} cal BC" }
  }

  if first > 0 { "cal AD {from}–{to}" } else { "{from}–{to} cal BC" }
}

// Writes calibrated years the way that radiocarbon reports do, as in "40 cal BC – cal AD 85".
pub fn span_text(first: Year, last: Year) -> Text {
  claim if first <= last { result == span_words(first, last) }

  match (label(first), label(last)) {
    (:bc(number), _) if first == last => "{number} cal BC"
    (:ad(number), _) if first == last => "cal AD {number}"
    (:bc(from), :bc(to)) => "{from}–{to} cal BC"
    (:ad(from), :ad(to)) => "cal AD {from}–{to}"
    (from, to) => "{from.number()} cal BC – cal AD {to.number()}"
  }
}

// Reads "800 BC" or "AD 43", with the era on either side and in either case.
pub fn parse_year(text: Str) -> Year? {
  upper = text.trim().upper_ascii()
  bc_digits = upper.strip_suffix("BC") else upper.strip_prefix("BC")
  digits = try (bc_digits else upper.strip_prefix("AD") else upper.strip_suffix("AD"))
  number = try YearNumber.of(try digits.trim().parse_digits(10))
  if bc_digits is none { Label.ad(number).year() } else { Label.bc(number).year() }
}

// It's the label that has to be a round number. 1 BC and AD 1 stand in for the missing year zero.
pub spec fn is_round(year: Int, step: Step) -> Bool {
  year == 0 or year == 1 or number_of(year) % step.years == 0
}

// Whether rounding `year` outward takes in `other`: it's in the same era, and no further off than
// the nearest round label on each side.
pub spec fn rounds_over(year: Int, step: Step, other: Int) -> Bool {
  number = number_of(year)
  below = number - number % step.years
  above = if below == number { number } else { below + step.years }
  (year > 0) == (other > 0) and below <= number_of(other) <= above
}

// Rounds the older end of a range.
pub fn round_earlier(year: Year, step: Step) -> Year {
  claim year - step.years < result <= year
  claim every other: Year {
    if other <= year { (result <= other) == rounds_over(year, step, other) }
  }

  claim is_round(result, step)

  match label(year) {
    :bc(number) => 1 - number.round_up(step.years)
    :ad(number) => max(number - number % step.years, 1)
  }
}

// Rounds the younger end of a range.
pub fn round_later(year: Year, step: Step) -> Year {
  claim year <= result < year + step.years
  claim every other: Year {
    if other >= year { (other <= result) == rounds_over(year, step, other) }
  }

  claim is_round(result, step)

  match label(year) {
    :bc(number) => 1 - max(number - number % step.years, 1)
    :ad(number) => number.round_up(step.years)
  }
}
