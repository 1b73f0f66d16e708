import codec
import sha256
import tasks
import server/scenarios { anonymous, count_files_containing, kill, Reply, start, write_bytes }
import ./helpers { create_project, frame, get, upload_head, with_tower }

with scenarios

fn bytes_of(hex: Str) -> List<u8> { codec.from_hex(hex) else panic("it isn't hex") }

const right_frame = bytes_of("544c463100000001000001a3185c50003c00706978656c73")
const damaged_frame = bytes_of("544c463100000001000001a3185c50003c00706978656c72")
const right_digest = "sha-256=:DE/gnPhMkABCbte5szhjQ2YJugE/iZ7tKypCYMAQMa0=:"

fn upload(project: Str, bytes: [u8], digest: Str) -> Reply {
  camera = anonymous().with_header("content-digest", digest)
  camera.call_with_bytes("POST", "/api/projects/{project}/frames", bytes)
}

fn refusal(reply: Reply) -> Text { "{reply.status()} {reply.text_at("error")}" }

fn frame_count() -> Int { get("tower/gaps").int_at("frame_count") }

test "a damaged upload is refused, and its number stays free" {
  with_tower(() => {
    expect refusal(upload("tower", damaged_frame, right_digest)) == "400 bad_digest"
    expect refusal(upload("tower", right_frame, "sha-256=nonsense")) == "400 bad_digest"
    expect frame_count() == 0 and count_files_containing("TLF1") == 0
    kill()
    start([])
    expect frame_count() == 0

    expect upload("tower", right_frame, right_digest).status() == 201
    expect get("tower/frames/1").bytes() == right_frame
    expect refusal(upload("tower", damaged_frame, right_digest)) == "409 duplicate_sequence"
  })
}

test "other algorithms are ignored" {
  with_tower(() => {
    expect upload("tower", right_frame, "sha-512=:AAAA:").status() == 201

    _ = create_project("bridge")
    both = "sha-512=:AAAA:, {right_digest}"
    expect refusal(upload("bridge", damaged_frame, both)) == "400 bad_digest"
    expect upload("bridge", right_frame, both).status() == 201
  })
}

// What an entry says of the frame that the camera meant to send.
type Says = nothing | its_sha256 | something_else

// In `text`, RIGHT stands for that frame's SHA-256 in base64 with no padding, and WRONG for
// another's.
table Entry           | text: Str                 | says: Says {
  plain               | "sha-256=:RIGHT=:"        | :its_sha256
  unpadded            | "sha-256=:RIGHT:"         | :its_sha256
  in_capitals         | "SHA-256=:RIGHT=:"        | :its_sha256
  with_a_parameter    | "sha-256=:RIGHT=:;by=cam" | :its_sha256
  of_other_bytes      | "sha-256=:WRONG=:"        | :something_else
  too_short           | "sha-256=:AAAA:"          | :something_else
  without_colons      | "sha-256=RIGHT="          | :something_else
  unclosed            | "sha-256=:RIGHT="         | :something_else
  with_more_after_it  | "sha-256=:RIGHT=:x"       | :something_else
  without_a_value     | "sha-256"                 | :something_else
  without_equals_sign | "sha-256 :RIGHT=:"        | :something_else
  sha_512             | "sha-512=:WRONG=:"        | :nothing
  with_a_longer_name  | "sha-2560=:WRONG=:"       | :nothing
  with_a_like_name    | "id-sha-256=:WRONG=:"     | :nothing
  not_ascii           | "md5=é"                   | :nothing
  blank               | ""                        | :nothing
}

table Joint  | text: Str {
  comma      | ","
  spaces     | " ,\t "
  a_new_line | "\r\ncontent-digest: "
}

type Entries = List<Entry> where it.size <= 3

fn unpadded_sha256(bytes: [u8]) -> Text { codec.base64(sha256.sha256(bytes)).trim_suffix("=") }

test "a frame is stored just if it matches every SHA-256 that's sent with it" (
  entries: Entries,
  joint: Joint,
  damage: u16?,
) {
  with_tower(() => {
    meant = frame(1, 0.0, List.filled(70_000, u8(7)))
    var sent = copy meant
    if damage is some(from_end) { sent[sent.size - 1 - Int(from_end)] ^= 1 }

    digest = entries
      .map(it => it.text.replace("RIGHT", unpadded_sha256(meant)))
      .join(joint.text)
      .replace("WRONG", unpadded_sha256("other bytes"))
    head = upload_head("content-digest: {digest}\r\ncontent-length: {sent.size}")
    reply = write_bytes("camera", concat([head, sent]), 1s).bytes()

    if entries.all(it => it.says is :nothing or (it.says is :its_sha256 and damage is none)) {
      expect reply.starts_with("HTTP/1.1 201 ")
      expect get("tower/frames/1").bytes() == sent
    } else {
      expect reply.starts_with("HTTP/1.1 400 ") and reply.contains(`"error":"bad_digest"`)
      expect frame_count() == 0 and count_files_containing("TLF1") == 0
    }
  })
}

test "a repeat or a malformed frame is refused as such, whatever its digest" {
  with_tower(() => {
    digest = each(right_digest, "sha-256=nonsense")
    expect refusal(upload("tower", right_frame[..18], digest)) == "400 too_short"
    expect refusal(upload("tower", right_frame.replace("TLF1", "TLF0"), digest)) == "400 bad_magic"
    expect upload("tower", right_frame, right_digest).status() == 201
    expect refusal(upload("tower", damaged_frame, digest)) == "409 duplicate_sequence"
  })
}

test "when a damaged upload races the right one, the right one is kept" {
  with_tower(() => {
    rivals = [damaged_frame, right_frame]
    statuses = simulate(
      only: [],
      () => tasks.map_index(2, i => upload("tower", rivals[i], right_digest).status()),
    )

    expect statuses[0] is 400 | 409 and statuses[1] == 201
    expect get("tower/frames/1").bytes() == right_frame
  })
}
