import codec

// Builds a frame as a camera's uploader would.
pub fn encode(sequence: u32, capture_ms: u64, exposure_bits: u16, pixels: [u8]) -> List<u8> {
  var bytes = concat(["TLF1"])
  bytes.put_be32(sequence)
  bytes.put_be64(capture_ms)
  bytes.put_be16(exposure_bits)
  bytes.extend(pixels)
  bytes
}

test "a frame that was written out by hand is read" {
  bytes = codec.from_hex("544c4631" + "00000102" + "000001a3185c5000" + "c100" + "ff")
  header = parse_header(bytes else panic("that isn't hex"))
  expect header.sequence == 258
  expect "{header.captured_at}" == "2027-01-15T08:00:00.000Z"
  expect exposure.to_stops(header.exposure) == -2.5
}

test "a header reads back, unless its time or its exposure is out of range" (
  sequence: u32,
  capture_ms: u64,
  bits: u16,
) {
  bytes = encode(sequence, capture_ms, bits, "p")
  if capture_ms >= 253_402_300_800_000 {
    expect parse_header(bytes) fails :bad_capture_time
  } else if exposure.from_half(bits) is some(ticks) {
    captured_at = Moment.from_ms(Int(capture_ms))
    expect parse_header(bytes) == Header { sequence: Int(sequence), captured_at, exposure: ticks }
  } else {
    expect parse_header(bytes) fails :bad_exposure
  }
}

test "the last capture time is at the end of the year 9999" {
  last = parse_header(encode(0, 253_402_300_799_999, 0, "p"))
  expect "{last.captured_at}" == "9999-12-31T23:59:59.999Z"
  expect parse_header(encode(0, 253_402_300_800_000, 0, "p")) fails :bad_capture_time
}

expect parse_header(encode(1, 0, 0, "p")[..each(0..=18)]) fails :too_short
expect parse_header(encode(1, 0, 0, "p").replace("TLF1", "TLF2")) fails :bad_magic
expect parse_header(encode(1, 0, each(0x7c00, 0xfc00, 0x7e00), "p")) fails :bad_exposure
