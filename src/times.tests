expect parse("1h30m") == 5400
expect parse("2d") == 172_800
expect parse("2147483647s") == longest
expect parse("2147483648s") is none
expect parse("-1s") is none
expect parse("1500ms") is none
expect parse("300") is none

expect length_text(90_061) == "1d1h1m1s"
expect length_text(300) == "5m"
expect length_text(2 * longest) == "49710d6h28m14s"

expect time_text(0) == "day 0 00:00:00"
expect time_text(2 * day + 6 * hour + 30 * minute + 9) == "day 2 06:30:09"

test "a length reads back as it was written" (length: Seconds) {
  expect parse(length_text(length)) == length
}
