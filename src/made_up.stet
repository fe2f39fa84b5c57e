// Curves that are made up from a few numbers, for practice and teaching.
import math { tau }
import ./calendar { Year }
import ./curve { Curve, Point }
import ./measurement { Uncertainty }

pub type WiggleHeight = Int where 0 <= it <= 100_000
pub type WiggleLength = Int where 1 <= it <= 100_000

pub data Recipe {
  first_year: Year,
  last_year: Year,
  // The furthest that the curve can stray from a straight line, in radiocarbon years.
  wiggle_height: WiggleHeight,
  // The period of the longest wiggle, in calendar years.
  wiggle_length: WiggleLength,
  uncertainty: Uncertainty,
} where first_year < last_year

// Each wave's share of the height, and how many times faster it is than the first. The speeds
// have no simple ratio, so that the wiggles look irregular.
const waves = [(0.6, 1.0), (0.28, 2.37), (0.12, 5.83)]

pub const wiggly = Recipe {
  first_year: -9999,
  last_year: calendar.present,
  wiggle_height: 110,
  wiggle_length: 310,
  uncertainty: 12,
}

pub fn parse_height(text: Str) -> WiggleHeight? { WiggleHeight.of(try text.trim().to_int()) }

pub fn parse_length(text: Str) -> WiggleLength? { WiggleLength.of(try text.trim().to_int()) }

// The curves that are on offer without any file.
pub fn practice_curves() -> List<Curve> {
  [
    wiggly.curve("Wiggles"),
    Recipe { ..wiggly, wiggle_height: 190, wiggle_length: 900 }.curve("Plateaus"),
    Recipe { ..wiggly, wiggle_height: 0 }.curve("Straight line"),
  ]
}

pub fn Recipe.curve(self, name: Str) -> Curve {
  claim result.origin is :made_up

  Curve {
    name,
    origin: :made_up,
    details: [
      "Wiggle height {@wiggle_height}, wiggle length {@wiggle_length}, uncertainty {@uncertainty}",
    ],
    first_year: @first_year,
    points: List.filled_by(@last_year - @first_year + 1, offset => @point(@first_year + offset)),
  }
}

fn Recipe.point(self, year: Int) -> Point {
  years_ago = F64(calendar.present - year)
  angle = tau * years_ago / F64(@wiggle_length)
  wiggle = waves.sum(((share, speed)) => share * (angle * speed).sin())
  Point { age: years_ago + F64(@wiggle_height) * wiggle, sigma: F64(@uncertainty) }
}
