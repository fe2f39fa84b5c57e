test "without wiggles, an age is the years before 1950" {
  straight = Recipe { ..wiggly, wiggle_height: 0 }.curve("line")
  expect straight.point(1950) == Point { age: 0.0, sigma: 12.0 }
  expect straight.point(0) == Point { age: 1950.0, sigma: 12.0 }
  expect straight.point(1951) is none and straight.point(-10_000) is none
  expect straight.span_text() == "10000 BC to AD 1950"
}

test "the wiggles turn back on themselves" {
  points = wiggly.curve("wiggles").points
  expect points[..400].map(point => -point.age).is_sorted() == false
}

test "a wiggle is never higher than its recipe says" (recipe: Recipe, year: Year) {
  expect (recipe.point(year).age - F64(1950 - year)).abs() <= F64(recipe.wiggle_height) + 1e-6
}

test "every practice curve says that it's made up" {
  expect practice_curves().all(practice => practice.title().starts_with("MADE-UP: "))
}
