test "a count can be exact or short" {
  expect parse("12483221") == 12_483_221 and parse(" 12,483,221 ") == 12_483_221
  expect parse("12.5M") == 12_500_000 and parse("25 m") == 25_000_000
  expect parse("800k") == 800_000 and parse("1.2B") == 1_200_000_000
  expect parse("0") == 0 and parse("1000B") == max_reads
}

test "what could be misread is refused" {
  expect parse(each("", "M", "1.500", "1,5M", "1,50", "12,34,567", "-5", "-5M", "+5M")) is none
  expect parse(each("1e3M", "0.0005k", "5MM", "five", "1001B", "99999999999999999999")) is none
}

test "a short count is rounded down" {
  expect short(0) == "0" and short(9_999) == "9,999" and short(10_000) == "10k"
  expect short(999_999) == "999.9k" and short(12_483_221) == "12.48M"
  expect short(24_999_999) == "24.99M" and short(400_000_000) == "400M"
  expect short(123_456_789) == "123.4M" and short(1_200_000_000) == "1.2B"
}

test "what's offered for editing reads back exactly" (count: Reads) {
  expect parse(to_edit(count)) == count
  expect to_edit(25_000_000) == "25M" and to_edit(25_000_001) == "25,000,001"
}
