test "ages and uncertainties are whole years within their limits" {
  expect parse_age(" 2450 ") == 2450 and parse_age("-120") == -120
  expect parse_age(each("", "24.5", "2,450", "1e3", "100001", "99999999999999999999")) is none
  expect parse_uncertainty("1") == 1
  expect parse_uncertainty(each("", "0", "-30", "100001")) is none
}
