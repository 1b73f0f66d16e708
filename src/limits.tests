// What happens when a project, or the server, is full. A real project is too large to fill in a
// test, so these run the real server with room for three frames and 1,000 bytes in each.
import tasks
import server/attachments
import server/saved_state
import server/scenarios { anonymous, count_files_containing, kill, start, wait }
import ./helpers { create_project, frame, get, send_frame }
import ./main as server
import ./state { store_options }

with scenarios

fn main() {
  files = attachments.Options {
    ..store_options.files,
    max_files_per_owner: 3,
    max_bytes_per_owner: 1_000,
  }

  server.serve(saved_state.Options { ..store_options, files })
}

fn with_small_tower(scene: fn()) {
  scenarios.run(main, () => {
    expect create_project("tower").status() == 201
    scene()
  })
}

// A frame of exactly `size` bytes, whose pixels begin with `mark`.
fn sized_frame(sequence: Int, size: Int, mark: Str = "kept") -> List<u8> {
  frame(sequence, F64(sequence), mark.pad_end(size - 18))
}

// All that a reader can learn of the projects, and of frames 0 to 9 of "tower".
fn snapshot() -> List<List<u8>> {
  paths = ["", "/tower/gaps", "/tower/deflicker"].map(path => "/api/projects{path}")
    + List.filled_by(10, sequence => "/api/projects/tower/frames/{sequence}")
  paths.map(path => copy anonymous().get(path).bytes())
}

// Expects this refusal, and that it leaves no trace, before or after a restart.
fn expect_refusal(status: Int, code: Str, request: fn() -> scenarios.Reply) {
  before = snapshot()
  for _ in 0..2 {
    reply = request()
    expect reply.status() == status and reply.text_at("error") == code
    expect snapshot() == before
    wait(1m)
    expect count_files_containing("refused") == 0

    kill()
    start([])
    expect snapshot() == before
  }
}

test "a frame too many gets 507, and leaves the frames and the gaps as they were" {
  with_small_tower(() => {
    for sequence in [2, 3, 6] {
      expect send_frame("tower", sized_frame(sequence, 30)).status() == 201
    }

    // It would have begun the project, filled part of its gap, or opened another.
    extra = sized_frame(each(0, 4, 9), 30, "refused")
    expect_refusal(507, "too_many_files", () => send_frame("tower", extra))
    expect get("tower/gaps").json_at("gaps") == `[{"first":4,"last":5}]`

    // An uploader that retries can still learn that its frame is stored.
    expect send_frame("tower", sized_frame(6, 30)).status() == 409

    expect create_project("bridge").status() == 201
    expect send_frame("bridge", extra).status() == 201
  })
}

test "a byte too many gets 403, and leaves the frames and the gaps as they were" {
  with_small_tower(() => {
    for sequence in [2, 6] {
      expect send_frame("tower", sized_frame(sequence, 400)).status() == 201
    }

    // One is larger than the room that's left, and the other than a whole project's.
    extra = sized_frame(4, each(201, 1_001), "refused")
    expect_refusal(403, "over_quota", () => send_frame("tower", extra))
    expect get("tower/gaps").json_at("gaps") == `[{"first":3,"last":5}]`

    // The refusals took neither the number nor any room.
    expect send_frame("tower", sized_frame(4, 200)).status() == 201

    expect create_project("bridge").status() == 201
    expect send_frame("bridge", sized_frame(4, 1_000)).status() == 201
  })
}

test "of three uploads that race for a project's last room, only one is stored" {
  with_small_tower(() => {
    // There's room for just one more frame, by the count or else by the bytes.
    (stored_count, size, refusal) = each((2, 30, 507), (1, 400, 403))
    for sequence in 0..stored_count {
      expect send_frame("tower", sized_frame(sequence, size)).status() == 201
    }

    rivals = List.filled_by(3, i => sized_frame(4 + i, size, "rival"))
    statuses =
      simulate(only: [], () => tasks.map_index(3, i => send_frame("tower", rivals[i]).status()))
    expect statuses.sorted() == [201, refusal, refusal]
    for i, status in statuses {
      reply = get("tower/frames/{4 + i}")
      expect if status == 201 { reply.bytes() == rivals[i] } else { reply.status() == 404 }
    }

    wait(1m)
    expect count_files_containing("rival") == 1
  })
}

test "a project too many gets 409, and leaves the others as they were" {
  with_small_tower(() => {
    for sequence in [2, 6] { expect send_frame("tower", frame(sequence)).status() == 201 }
    for i in 1..999 { expect create_project("site-{i}").status() == 201 }

    // Three requests want the last place.
    statuses = tasks.map_index(3, i => create_project("rival-{i}").status())
    expect statuses.sorted() == [201, 409, 409]
    expect anonymous().get("/api/projects").int_at("projects.size") == 1_000

    expect_refusal(409, "conflict", () => create_project("refused"))
    expect create_project("refused").text_at("message") == "There are too many projects."
    expect send_frame("refused", frame(1)).status() == 404
    expect send_frame("tower", frame(4)).status() == 201
  })
}
