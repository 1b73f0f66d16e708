// The format of an uploaded frame. Its numbers are big-endian.
//
//     offset  size  field
//     0       4     "TLF1"
//     4       4     sequence number, unsigned
//     8       8     capture time, in milliseconds since 1970 (UTC), unsigned
//     16      2     exposure in stops, as an IEEE 754 16-bit float
//     18      1...  pixels, which the service stores without looking at them
import ./exposure { Exposure }

const magic = "TLF1"
const header_size = 18

// A frame is a header and at least one byte of pixels.
pub const min_frame_size = header_size + 1

// The end of the year 9999, which is the last time that RFC 3339 can show.
const max_capture_ms = 253_402_300_799_999

pub const max_sequence = 0xffff_ffff
pub type Sequence = Int where 0 <= it <= max_sequence

pub data Header { sequence: Sequence, captured_at: Moment, exposure: Exposure }

pub table FormatError | message: Literal {
  too_short           | "A frame needs an 18-byte header, and then its pixels."
  bad_magic           | "A frame has to begin with TLF1."
  bad_capture_time    | "The capture time is after the year 9999."
  bad_exposure        | "The exposure has to be a finite number."
}

// The exposure at offset 16, or none if it isn't a finite number.
spec fn exposure_field(start: [u8]) -> Exposure? { exposure.from_half(try start.be16(16)) }

// Reads a frame's header. `start` is the whole frame, or at least its first `min_frame_size` bytes.
pub fn parse_header(start: [u8]) -> Header {
  claim never panics

  // A frame is accepted just if it follows the format.
  claim succeeds
    == (start.size > 18
      and start[..4] == "TLF1".bytes
      and big_endian(start[8..16]) <= 253_402_300_799_999
      and exposure_field(start) is not none)

  claim if succeeds {
    result.sequence == big_endian(start[4..8])
      and result.captured_at.ms() == big_endian(start[8..16])
      and result.exposure == exposure_field(start)
  }

  if start.size < min_frame_size { fail FormatError.too_short }
  if not start.starts_with(magic) { fail FormatError.bad_magic }
  sequence = start.be32(4) else fail FormatError.too_short
  capture_ms = start.be64(8) else fail FormatError.too_short
  exposure_bits = start.be16(16) else fail FormatError.too_short
  if capture_ms > max_capture_ms { fail FormatError.bad_capture_time }

  Header {
    sequence: Int(sequence),
    captured_at: Moment.from_ms(Int(capture_ms)),
    exposure: exposure.from_half(exposure_bits) else fail FormatError.bad_exposure,
  }
}
