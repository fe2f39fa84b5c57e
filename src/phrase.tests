test "a phrase is one line, and isn't blank" {
  expect parse("  root\n\tintrusion\x1b ") == "root intrusion"
  expect parse("root\u{202e}lets\u{2028}in\x07 sand") == "rootlets in sand"
  expect parse(each("", "  ", "\n", "\u{a0}", "\u{200b}", "\u{200b} \u{200b}")) is none
}
