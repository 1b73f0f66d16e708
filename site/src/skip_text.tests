expect parse(" ") == some([])
expect parse("9 - 12,7\n3–4, ").map(ranges => format(ranges)) == "9-12, 7, 3-4"
expect ["5-4", "-4", "4-", "1 2", "1-2-3", "x", "4294967296"].all(text => parse(text) is none)

test "any ranges read back as they were" (ranges: List<SkipRange>) {
  expect parse(format(ranges)) == ranges
}
