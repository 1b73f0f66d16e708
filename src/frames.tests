import codec
import sha256
import sim
import tasks
import server/scenarios {
  anonymous, close, count_files_containing, power_loss, set_disk_fault, wait, write_bytes,
}
import ./helpers { create_project, frame, get, send_frame, upload_head, with_tower }

with scenarios

fn fetch(sequence: Int) -> scenarios.Reply { get("tower/frames/{sequence}") }

test "a stored frame comes back byte for byte, even after a power failure" {
  with_tower(() => {
    bytes = frame(7, 1.5, List.filled_by(300_000, i => u8(i % 251)))
    reply = send_frame("tower", bytes)
    expect reply.status() == 201
    expect reply.int_at("sequence") == 7 and reply.json_at("exposure") == "1.5"
    expect reply.text_at("captured_at") == "2027-01-15T08:07:00.000Z"
    expect reply.int_at("size") == 300_018
    expect reply.text_at("sha256") == codec.hex(sha256.sha256(bytes))

    power_loss()
    scenarios.start([])
    expect fetch(7).bytes() == bytes
    expect fetch(8).status() == 404
  })
}

test "a frame is a download named for its project and number, and no other address is one" {
  with_tower(() => {
    expect send_frame("tower", frame(1)).status() == 201
    expect fetch(1).header("content-type") == "application/octet-stream"
    expect fetch(1).header("content-disposition").starts_with(`attachment; filename="tower-1.tlf"`)
    for number in ["4294967296", "-1", "x"] {
      reply = get("tower/frames/{number}")
      expect reply.status() == 404 and reply.text_at("error") == "not_found"
    }
  })
}

test "a repeated sequence number is refused, and the first frame is kept" {
  with_tower(() => {
    expect send_frame("tower", frame(7, 1.0, "first pixels")).status() == 201
    for repeat in [frame(7, 2.0, "second pixels"), frame(7, 1.0, "first pixels")] {
      reply = send_frame("tower", repeat)
      expect reply.status() == 409 and reply.text_at("error") == "duplicate_sequence"
    }

    expect fetch(7).bytes() == frame(7, 1.0, "first pixels")
    expect count_files_containing("first pixels") == 1
    expect count_files_containing("second pixels") == 0

    // Each project has its own numbers.
    _ = create_project("bridge")
    expect send_frame("bridge", frame(7)).status() == 201
  })
}

test "of three uploads that race for one number, only the one that's accepted is kept" {
  with_tower(() => {
    rivals = ["rival a", "rival b", "rival c"].map(pixels => frame(7, 0.0, pixels))
    statuses =
      simulate(only: [], () => tasks.map_index(3, i => send_frame("tower", rivals[i]).status()))
    expect statuses.sorted() == [201, 409, 409]
    expect fetch(7).bytes() == rivals[statuses.find(201) else panic("one was accepted")]
    wait(1m)
    expect count_files_containing("rival") == 1
  })
}

test "whatever fails, an acknowledged frame is kept, and no frame is stored in part" {
  with_tower(() => {
    replies = simulate(() => tasks.map_index(2, i => send_frame("tower", frame(i))))
    for i, reply in replies {
      if reply.end is :status(201) { expect fetch(i).bytes() == frame(i) }
    }

    wait(10s)  // An upload whose connection broke may still be on its way to the disk.
    for i, reply in replies {
      is_stored = fetch(i).status() == 200
      if reply.end is :status(201) { expect is_stored }

      // An uploader that got no reply tries again.
      expect send_frame("tower", frame(i)).status() == if is_stored { 409 } else { 201 }
      expect fetch(i).bytes() == frame(i)
    }
  })
}

test "a malformed frame, or one for an unknown project, is refused with the reason" {
  with_tower(() => {
    for (bytes, code) in [
      (List<u8>(), "too_short"),
      (frame(1, 0.0, ""), "too_short"),
      (frame(1).replace("TLF1", "JPEG"), "bad_magic"),
      (frame_format.encode(1, u64.max_value(), 0, "p"), "bad_capture_time"),
      (frame(1, F64.infinity()), "bad_exposure"),
    ] {
      reply = send_frame("tower", bytes)
      expect reply.status() == 400 and reply.text_at("error") == code
    }

    expect fetch(1).status() == 404
    expect send_frame("bridge", frame(1)).status() == 404
  })
}

// Opens a connection, and sends everything that comes before an upload's body.
fn begin_upload(size: Int) {
  _ = write_bytes("camera", upload_head("content-length: {size}"), 1s)
}

test "a frame that arrives a byte at a time is stored whole" {
  with_tower(() => {
    bytes = frame(7, 1.5)
    begin_upload(bytes.size)
    for byte in bytes { _ = write_bytes("camera", [byte], 200ms) }
    expect fetch(7).bytes() == bytes
  })
}

test "an upload that's cut off leaves no file, and doesn't take its number" {
  with_tower(() => {
    bytes = frame(7)
    begin_upload(bytes.size)
    _ = write_bytes("camera", bytes[..each(10, 18, bytes.size - 1)], 1s)
    close("camera")
    wait(1s)
    expect fetch(7).status() == 404
    expect count_files_containing("TLF1") == 0
    expect send_frame("tower", bytes).status() == 201
  })
}

test "a slow upload that's overtaken doesn't replace the frame that finished first" {
  with_tower(() => {
    slow = frame(7, 1.0, "slow pixels")
    begin_upload(slow.size)
    _ = write_bytes("camera", slow[..20], 1s)  // Its number is still free when its header is read.
    expect send_frame("tower", frame(7, 2.0, "quick pixels")).status() == 201

    raw_reply = write_bytes("camera", slow[20..], 1s).bytes()
    expect raw_reply.starts_with("HTTP/1.1 409 ")
    expect raw_reply.contains(`"error":"duplicate_sequence"`)
    expect fetch(7).bytes() == frame(7, 2.0, "quick pixels")
    wait(1m)
    expect count_files_containing("slow pixels") == 0
  })
}

test "an upload's idempotency key is ignored" {
  with_tower(() => {
    camera = anonymous().with_header("idempotency-key", "same-every-time")
    statuses = [1, 1, 2].map(sequence => {
      camera.call_with_bytes("POST", "/api/projects/tower/frames", frame(sequence)).status()
    })

    expect statuses == [201, 409, 201]
    expect fetch(2).bytes() == frame(2)
  })
}

test "an upload that meets a full disk leaves nothing, and works once there's room" {
  with_tower(() => {
    expect send_frame("tower", frame(1)).status() == 201
    set_disk_fault(:full)
    expect send_frame("tower", frame(3, 0.0, "no room")).status() == 507
    expect fetch(1).bytes() == frame(1) and fetch(3).status() == 404

    set_disk_fault(:ok)
    wait(1m)
    expect count_files_containing("no room") == 0
    expect send_frame("tower", frame(3)).status() == 201
  })
}

test "whatever fails, the gaps are those of the frames that were stored" {
  with_tower(() => {
    for sequence in [1, 3] { expect send_frame("tower", frame(sequence)).status() == 201 }
    risky = frame(2, 0.0, "risky pixels")
    reply = simulate(() => send_frame("tower", risky))
    if reply.end is :status(201) { expect fetch(2).bytes() == risky }
    wait(10s)  // An upload whose connection broke may still be on its way to the disk.
    is_stored = fetch(2).status() == 200
    if reply.end is :status(201) { expect is_stored }

    // Whatever a reader has seen by now outlasts a power failure too.
    expect send_frame("tower", frame(4)).status() == 201
    power_loss()
    scenarios.start([])
    for sequence in [1, 3, 4] { expect fetch(sequence).bytes() == frame(sequence) }
    expect if is_stored { fetch(2).bytes() == risky } else { fetch(2).status() == 404 }

    gaps = get("tower/gaps").json_at("gaps")
    expect gaps == if is_stored { "[]" } else { `[{"first":2,"last":2}]` }
  })
}

// A power failure that's torn, or that follows failed syncs, can leave a file that
// server/attachments never removes (NOTES.md). The test above shows that no reader sees it. So this
// one tries disk errors and clean power failures apart.
test "an upload that fails has its file removed" {
  with_tower(() => {
    risky = frame(2, 0.0, "risky pixels")
    left_out: List<sim.FaultKind> = if each(true, false) {
      [:power_loss]
    } else {
      [:torn_power_loss, :error]
    }

    _ = simulate(except: left_out, () => send_frame("tower", risky))

    // If a save's fate was in doubt, its file is kept until a start that follows another save.
    expect send_frame("tower", frame(4)).status() == 201
    wait(10s)
    scenarios.kill()
    scenarios.start([])
    wait(1m)
    expect count_files_containing("risky pixels") == Int(fetch(2).status() == 200)
  })
}

test "a frame that's sent in chunks is stored only if its last chunk arrives" {
  with_tower(() => {
    bytes = frame(7, 1.5)
    head = upload_head("transfer-encoding: chunked")
    unfinished = concat([head, "{bytes.size.hex(2)}\r\n", bytes, "\r\n"])

    // Nothing in a frame says how long it is, so this one would look whole.
    _ = write_bytes("camera", unfinished, 1s)
    close("camera")
    wait(1s)
    expect fetch(7).status() == 404 and count_files_containing("TLF1") == 0

    finished = concat([unfinished, "0\r\n\r\n"])
    expect write_bytes("camera", finished, 1s).bytes().starts_with("HTTP/1.1 201 ")
    expect fetch(7).bytes() == bytes
  })
}

test "a whole upload whose connection breaks as it's being saved is kept, and its retry gets 409" {
  with_tower(() => {
    bytes = frame(7, 1.0, "first try")
    set_disk_fault(:slow(700ms))
    begin_upload(bytes.size)
    _ = write_bytes("camera", bytes, 1s)
    close("camera")

    expect fetch(7).status() == 404  // It isn't on the disk yet.
    expect send_frame("tower", frame(7, 1.0, "second try")).status() == 409
    expect fetch(7).bytes() == bytes
  })
}
