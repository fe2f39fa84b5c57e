// A reference curve: the radiocarbon age that a sample from each calendar year would have.
import ./calendar { Year }

pub data Point { age: F64, sigma: F64 }

pub type Origin = supplied | made_up

pub data Curve {
  name: Text,
  origin: Origin,
  // Lines for the certificate, which say exactly which curve this is.
  details: List<Text>,
  first_year: Year,
  // One for each year, the oldest first.
  points: List<Point>,
} where points.size >= 2 and first_year + points.size - 1 <= calendar.latest

pub fn Curve.last_year(self) -> Year { @first_year + @points.size - 1 }

pub fn Curve.point(self, year: Int) -> Point? { @points.get(year - @first_year) }

// The warning comes first, so that it's still there if a narrow screen cuts the name short.
pub fn Curve.title(self) -> Text {
  match @origin {
    :supplied => @name
    :made_up => "MADE-UP: {@name}"
  }
}

pub fn Curve.span_text(self) -> Text {
  "{calendar.year_text(@first_year)} to {calendar.year_text(@last_year())}"
}
