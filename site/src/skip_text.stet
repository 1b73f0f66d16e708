// The ranges to skip as a person types them, such as "7, 120-180".
import ../../share/cut { SkippedNumber, SkipRange }

const digits = ascii_set("0123456789")

pub fn format(ranges: [SkipRange]) -> Text {
  ranges
    .map(range => {
      if range.first == range.last { "{range.first}" } else { "{range.first}-{range.last}" }
    })
    .join(", ")
}

// Whether a comma could be inside a number, as in 12,345, as well as between two.
fn has_unclear_comma(text: Str) -> Bool {
  parts = text.split(',').list()
  for i in 1..parts.size {
    follows_digit = parts[i - 1].bytes.last()?.is_digit() else false
    if follows_digit and parts[i].skip(0, digits) == 3 { return true }
  }

  false
}

pub table Mistake | advice: Str {
  unclear_comma   | "Write 1050 without a comma, and put a space after each comma between frames."
  not_a_range     | "Write numbers or rising ranges, as in 7, 120-180."
}

// A range may have an en dash, since that's how the page shows a gap.
pub fn parse(text: Str) -> List<SkipRange> {
  if has_unclear_comma(text) { fail Mistake.unclear_comma }
  var ranges = List<SkipRange>()
  plain = text.replace("–", "-").replace("\n", ",")
  for part in plain.split(',') {
    if part.is_blank() { continue }
    (before, after) = part.cut('-')
    (first, last) = (number(before), number(after else before))
    if last < first { fail Mistake.not_a_range }
    ranges.push(SkipRange { first, last })
  }

  ranges
}

fn number(text: Str) -> SkippedNumber {
  whole = text.trim().to_int() else fail Mistake.not_a_range
  SkippedNumber.of(whole) else fail Mistake.not_a_range
}
