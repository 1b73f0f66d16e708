import codec
import server/scenarios { anonymous, count_files_containing, kill, Reply, start }
import ./helpers { create_project, with_tower }

with scenarios

fn bytes_of(hex: Str) -> List<u8> { codec.from_hex(hex) else panic("it isn't hex") }

const right_frame = bytes_of("544c463100000001000001a3185c50003c00706978656c73")
const damaged_frame = bytes_of("544c463100000001000001a3185c50003c00706978656c72")
const right_digest = "sha-256=:DE/gnPhMkABCbte5szhjQ2YJugE/iZ7tKypCYMAQMa0=:"

fn upload(project: Str, bytes: [u8], digest: Str) -> Reply {
  camera = anonymous().with_header("content-digest", digest)
  camera.call_with_bytes("POST", "/api/projects/{project}/frames", bytes)
}

fn refusal(reply: Reply) -> Text { "{reply.status()} {reply.text_at("error")}" }

fn frame_count() -> Int {
  anonymous().get("/api/projects/tower/gaps").int_at("frame_count")
}

test "a damaged upload is refused, and its number stays free" {
  with_tower(() => {
    expect refusal(upload("tower", damaged_frame, right_digest)) == "400 bad_digest"
    expect refusal(upload("tower", right_frame, "sha-256=nonsense")) == "400 bad_digest"
    expect frame_count() == 0 and count_files_containing("TLF1") == 0
    kill()
    start([])
    expect frame_count() == 0

    expect upload("tower", right_frame, right_digest).status() == 201
    expect anonymous().get("/api/projects/tower/frames/1").bytes() == right_frame
    expect refusal(upload("tower", damaged_frame, right_digest)) == "409 duplicate_sequence"
  })
}

test "other algorithms are ignored" {
  with_tower(() => {
    expect upload("tower", right_frame, "sha-512=:AAAA:").status() == 201

    _ = create_project("bridge")
    both = "sha-512=:AAAA:, {right_digest}"
    expect refusal(upload("bridge", damaged_frame, both)) == "400 bad_digest"
    expect upload("bridge", right_frame, both).status() == 201
  })
}
