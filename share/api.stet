// The JSON that the server and its clients exchange.
import json { Json }

// A name is part of its project's addresses, so it has only characters that need no escaping.
pub type ProjectName = Text
  where 1 <= it.size <= 64 and it.bytes.all(c => c is 'a'..='z' | '0'..='9' | '-'),
    "Use 1 to 64 lower-case letters, digits and hyphens."

pub data NewProject is Json { name: ProjectName }
pub data Project is Json { key name: Text, created_at: Moment, frame_count: Int }
pub data ProjectList is Json { projects: List<Project> }

// The reply to an upload. `exposure` is in stops, and `size` and `sha256` cover the header too.
pub data Receipt is Json {
  sequence: Int,
  captured_at: Moment,
  exposure: F64,
  size: Int,
  sha256: Text,
}

// The sequence numbers from `first` to `last`, including both.
pub data Span is Json { first: Int, last: Int }

// `received` goes from the lowest frame to the highest, and is null until there's a frame.
pub data GapReport { frame_count: Int, missing_count: Int, received: Span?, gaps: List<Span> }
pub GapReport is Json { writes_null = true }

// One frame's row of the deflicker table, in stops. `median` is over the frames in `window`.
pub data Entry is Json {
  key sequence: Int,
  captured_at: Moment,
  exposure: F64,
  window: Span,
  median: F64,
  correction: F64,
}

// `next` is the `from` that gives the following page, and is null on the last one.
pub data TablePage { entries: List<Entry>, next: Int? }
pub TablePage is Json { writes_null = true }

// One frame's row of the render list. `median` is over the listed frames in `window`.
pub data RenderEntry is Json {
  position: Int,
  sequence: Int,
  captured_at: Moment,
  exposure: F64,
  window: Span,
  median: F64,
  correction: F64,
}

// `count` is of the whole list. `next` is a position, and is null on the last page.
pub data RenderPage { count: Int, entries: List<RenderEntry>, next: Int? }
pub RenderPage is Json { writes_null = true }

// The body of any refusal. `error` is a code for programs, and `field` is the input at fault.
pub data Refusal is Json { error: Text, message: Text, field: Text? }
