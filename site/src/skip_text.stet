// The ranges to skip as a person types them, such as "7, 120-180".
import ../../share/cut { SkippedNumber, SkipRange }

pub fn format(ranges: [SkipRange]) -> Text {
  ranges
    .map(range => {
      if range.first == range.last { "{range.first}" } else { "{range.first}-{range.last}" }
    })
    .join(", ")
}

// Returns none if any part isn't a number or a forward range. A range may have an en dash, since
// that's how the page shows a gap.
pub fn parse(text: Str) -> List<SkipRange>? {
  var ranges = List<SkipRange>()
  plain = text.replace("–", "-").replace("\n", ",")
  for part in plain.split(',') {
    if part.is_blank() { continue }
    (before, after) = part.cut('-')
    (first, last) = (try number(before), try number(after else before))
    if last < first { return none }
    ranges.push(SkipRange { first, last })
  }

  ranges
}

fn number(text: Str) -> SkippedNumber? { SkippedNumber.of(try text.trim().to_int()) }
