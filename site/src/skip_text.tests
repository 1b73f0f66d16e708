expect parse(" ") == []
expect format(parse("9 - 12,7\n3–4, ")) == "9-12, 7, 3-4"
expect parse(each("5-4", "-4", "4-", "1 2", "1-2-3", "x", "4294967296")) fails :not_a_range

test "any ranges read back as they were" (ranges: List<SkipRange>) {
  expect parse(format(ranges)) == ranges
}

table Separator   | text: Str {
  comma           | ","
  comma_and_space | ", "
  space_and_comma | " ,"
  new_line        | "\n"
}

data Written { first: SkippedNumber, more: u16, is_grouped: Bool, then: Separator }

test "however numbers are grouped and separated, I get the frames that I meant or a refusal" (
  written: List<Written>,
) {
  var text = "", meant = List<SkipRange>(), is_clear = true
  for i, it in written {
    range = SkipRange { first: it.first, last: min(it.first + Int(it.more), 0xffff_ffff) }
    ends = if range.first == range.last { [range.first][..] } else { [range.first, range.last][..] }
    text.add(ends.map(n => if it.is_grouped { n.with_commas() } else { "{n}" }).join("-"))
    text.add(it.then.text)
    meant.push(range)

    if it.is_grouped and range.last >= 1_000 { is_clear = false }
    begins_with_three_digits = 100 <= range.first <= 999
    if i > 0 and written[i - 1].then is :comma and begins_with_three_digits { is_clear = false }
  }

  if is_clear { expect parse(text) == meant } else { expect parse(text) fails :unclear_comma }
}
