// Reads a content-digest header (RFC 9530), such as "sha-512=:BASE64:, sha-256=:BASE64:".
import codec

const name_bytes = ascii_set_where(c => c is 'a'..='z' | 'A'..='Z' | '0'..='9' | '-' | '_' | '.')

// Returns the value of each sha-256 entry in hex, or none for one that can't be read.
pub fn sha256s(header: [u8]) -> List<Text?> {
  var found = List<Text?>()
  for padded_entry in header.split(',') {
    entry = padded_entry.trim()
    name_end = entry.skip(0, name_bytes)
    if entry[..name_end].equals_no_case_ascii("sha-256") { found.push(hex_of(entry[name_end..])) }
  }

  found
}

// Reads "=:BASE64:". Its padding is optional, and any parameters after it are ignored.
fn hex_of(after_name: [u8]) -> Text? {
  (value, _parameters) = after_name.cut(';')
  base64 = try (try value.strip_prefix("=:")).strip_suffix(":")
  options = codec.Base64Options { url: false, padded: base64.ends_with("=") }
  codec.hex(try codec.from_base64_exact(base64, options))
}
