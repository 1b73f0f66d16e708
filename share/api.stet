// The JSON that the server and its clients exchange.
import json { Json }

// A name is part of its project's addresses, so it has only characters that need no escaping.
pub type ProjectName = Text
  where 1 <= it.size <= 64 and it.bytes.all(c => c is 'a'..='z' | '0'..='9' | '-'),
    "Use 1 to 64 lower-case letters, digits and hyphens."

pub data NewProject is Json { name: ProjectName }
pub data Project is Json { name: Text, created_at: Moment }

// The reply to an upload. `exposure` is in stops, and `size` and `sha256` cover the header too.
pub data Receipt is Json {
  sequence: Int,
  captured_at: Moment,
  exposure: F64,
  size: Int,
  sha256: Text,
}
