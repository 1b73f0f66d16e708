// The routes that upload and download frames.
import error
import server/attachments
import server/http { Anyone, Created, NoLimit, Reply, Request }
import server/rules
import server/verbs { Verbs }
import ../share/api
import ./content_digest
import ./exposure
import ./frame_format { Header, Sequence }
import ./projects
import ./state { database, State, StoredFrame }

const max_frame_bytes = 256 << 20

pub fn add_routes(edit router: http.Router<()>) {
  router.with(http.Options { max_body: max_frame_bytes, stream_body: true }, group => {
    group.write_stream("POST /api/projects/:project/frames", upload)
  })

  router.stream("GET /api/projects/:project/frames/:sequence", download)
}

// The body goes to disk as it arrives. This uses `attachments.create` because `receive` wouldn't
// show it the header.
fn upload(_: Anyone<NoLimit>, edit out: http.Stream, project: Str, request: Request) {
  // What's saved is the header that this upload began with, under the project in its address.
  claim before add_frame(_, saved_in, saved, _, _) {
    saved_in == project and any frame_format.parse_header(_) returned parsed { parsed == saved }
  }

  // Its file is checked against the SHA-256s that were read from its content-digest.
  claim before add_frame(_, _, _, _, checked) {
    any content_digest.sha256s(_) returned sent { sent == checked }
  }

  // An uploader is told that its frame is stored only after the change that saves it has succeeded.
  claim before http.Stream.send(_, _) { attachments.create returned _ }

  // A receipt is only written for a header and a file that have been added as a frame.
  claim before receipt_for(described, described_file) {
    add_frame(_, project, described, described_file, _) returned _
  }

  projects.check_exists(database.state(), project)
  start = read_start(edit out, request)
  header = frame_format.parse_header(start) catch e {
    fail error.bad_request("{e.message}", code: "{e}")
  }

  // This saves writing a file that would be thrown away. The check in `add_frame` is what decides.
  check_unused(database.state(), project, header.sequence)

  sent_sha256s = content_digest.sha256s(request.header_bytes("content-digest") else [])
  var first_chunk: List<u8>? = start
  receipt = attachments.create(
    rules.no_caller(),
    project,
    database.upload_folder(),
    max_frame_bytes,
    () => first_chunk.take() else out.next_chunk(request),
    database,
    (state, _, file) => {
      add_frame(edit state, project, header, file, sent_sha256s)
      receipt_for(header, file)
    },
  )

  out.send(Created(receipt).respond())
}

// Reads enough of the body for `parse_header`, or all of it if it's shorter than that.
fn read_start(edit out: http.Stream, request: Request) -> List<u8> {
  var start = List<u8>()
  while start.size < frame_format.min_frame_size {
    chunk = out.next_chunk(request) else break
    start.extend(chunk)
  }

  start
}

fn check_unused(state: State, project: Str, sequence: Sequence) {
  if state.frames.has((project, sequence)) {
    fail error.conflict("Frame {sequence} is already stored.", code: "duplicate_sequence")
  }
}

pub fn add_frame(
  edit state: State,
  project: Str,
  header: Header,
  file: attachments.File,
  sent_sha256s: [Text?],
) {
  // A frame is refused just if its number is taken, or it was sent with a SHA-256 that isn't its
  // file's. Then nothing changes.
  claim fails
    == ((old state).frames.row((project, header.sequence)) is not none
      or any sent in sent_sha256s { sent != some(file.sha256) })
  claim if fails { identical(state, old state) }

  // Otherwise it's stored under its own number, and no other frame is touched.
  claim if succeeds {
    state.frames.row((project, header.sequence)) is some(stored)
      and stored.exposure == header.exposure
      and stored.captured_at == header.captured_at
      and identical(stored.file, file)
  }

  claim state.frames.differs_only_at((old state).frames, (project, header.sequence))

  check_unused(state, project, header.sequence)
  if sent_sha256s.any(sent => sent != file.sha256) {
    fail error.bad_request(
      "The sha-256 in content-digest isn't this frame's, or can't be read.",
      code: "bad_digest",
    )
  }

  frame = StoredFrame { captured_at: header.captured_at, exposure: header.exposure, file }
  state.frames.insert((project, header.sequence), frame)
}

fn receipt_for(header: Header, file: attachments.File) -> api.Receipt {
  api.Receipt {
    sequence: header.sequence,
    captured_at: header.captured_at,
    exposure: exposure.to_stops(header.exposure),
    size: file.blob.size,
    sha256: file.sha256,
  }
}

fn download(_: Anyone, edit out: http.Stream, project: Str, sequence: Sequence, request: Request) {
  frame = error.found(database.state().frames.get((project, sequence)))
  name = "{project}-{sequence}.tlf"
  folder = database.upload_folder()
  attachments.send(request, folder, frame.file, "application/octet-stream", name, edit out)
}
