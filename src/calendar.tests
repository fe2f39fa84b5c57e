test "1 BC is followed by AD 1" {
  expect [-1, 0, 1, 2].map(year => year_text(year)) == ["2 BC", "1 BC", "AD 1", "AD 2"]
}

test "a span names each era once" {
  expect span_text(-749, -409) == "750–410 cal BC"
  expect span_text(1020, 1160) == "cal AD 1020–1160"
  expect span_text(-39, 85) == "40 cal BC – cal AD 85"
  expect span_text(0, 1) == "1 cal BC – cal AD 1"
  expect span_text(0, 0) == "1 cal BC" and span_text(1, 1) == "cal AD 1"
}

test "a year reads back from its label" (year: Year) { expect parse_year(year_text(year)) == year }

test "a year can be typed loosely, but needs an era and can't be zero" {
  expect parse_year(" 800bc ") == -799 and parse_year("43 ad") == 43
  expect parse_year(each("0 BC", "AD 0", "800", "BC", "AD -5", "AD 5 BC", "100001 BC", "")) is none
}

test "it's the label that is rounded" {
  expect year_text(round_earlier(-742, :ten)) == "750 BC"
  expect year_text(round_later(-742, :ten)) == "740 BC"
  expect year_text(round_earlier(1066, :five)) == "AD 1065"
  expect year_text(round_later(1066, :five)) == "AD 1070"
}

test "rounding stops short of year zero" {
  expect year_text(round_earlier(4, :ten)) == "AD 1"
  expect year_text(round_later(-3, :ten)) == "1 BC"
}
