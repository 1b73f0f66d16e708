// Steps that the scenario tests share. They run the real server on a simulated network, disk and
// clock.
import half { F16 }
import json
import net
import time
import server/scenarios { Reply, anonymous }
import ./frame_format
import ./main

pub fn with_server(scene: fn()) { scenarios.run(main.main, scene) }

pub fn create_project(name: Str) -> Reply {
  anonymous().post("/api/projects", json.object().put("name", name).finish())
}

// Reads one of a project's addresses, such as "tower/gaps".
pub fn get(path: Str) -> Reply { anonymous().get("/api/projects/{path}") }

// Like `get`, but it runs `meanwhile` after the first bytes, so a long reply has to wait partway
// through. Returns the body, which has no chunks in HTTP/1.0.
pub fn get_with_pause(path: Str, meanwhile: fn()) -> List<u8> {
  connection = net.connect("127.0.0.1", scenarios.port)
  connection.add("GET /api/projects/{path} HTTP/1.0\r\nhost: 127.0.0.1\r\n\r\n")
  var received = connection.next() else panic("the reply didn't begin")
  meanwhile()
  while connection.next() is some(bytes) { received.extend(bytes) }
  copy (received.cut_bytes("\r\n\r\n").1 else panic("the reply's head didn't end"))
}

// A frame that was shot `sequence` minutes after 2027-01-15 08:00 UTC.
pub fn frame(sequence: Int, stops: F64 = 0.0, pixels: [u8] = "pixels") -> List<u8> {
  capture_ms = 1_800_000_000_000 + sequence % 1_000_000 * 60_000
  frame_format.encode(u32(sequence), u64(capture_ms), F16.from_f64(stops).bits(), pixels)
}

pub fn send_frame(project: Str, bytes: [u8]) -> Reply {
  anonymous().call_with_bytes("POST", "/api/projects/{project}/frames", bytes)
}

// All that comes before the body of an upload to "tower", for a test that sends the bytes itself.
pub fn upload_head(headers: Str) -> Text {
  "POST /api/projects/tower/frames HTTP/1.1\r\nhost: 127.0.0.1\r\n{headers}\r\n\r\n"
}

// Runs the scene on a server that has one empty project, called "tower".
pub fn with_tower(scene: fn()) {
  with_server(() => {
    expect create_project("tower").status() == 201
    scene()
  })
}

// Uploads an unbroken run of frames to "tower".
pub fn shoot(first: Int, exposures: [F64]) {
  for i, stops in exposures {
    expect send_frame("tower", frame(first + i, stops)).status() == 201
  }
}

pub fn put_cut(project: Str, cut: Str) -> Reply {
  anonymous().put("/api/projects/{project}/cut", cut)
}

pub fn save_cut(cut: Str) { expect put_cut("tower", cut).status() == 200 }

pub fn saved_cut() -> Text { get("tower/cut").body }

// Working hours, an hour east of Greenwich, with any more fields that are given.
pub fn working_cut(more: Str = "") -> Text {
  hours = `{"utc_offset": 60, "weekdays": ["mon", "tue", "wed", "thu", "fri"], `
    + `"start": "08:00", "end": "17:00"`
  if more.is_empty() { hours + "}" } else { "{hours}, {more}}" }
}

// Uploads a frame to "tower". `captured` is in UTC, such as "2027-03-05T07:20:00".
pub fn shoot_at(sequence: Int, captured: Str, stops: F64 = 0.0) {
  moment = time.parse("{captured}Z") else panic("it isn't a time")
  bytes = frame_format.encode(u32(sequence), u64(moment.ms()), F16.from_f64(stops).bits(), "pixels")
  expect send_frame("tower", bytes).status() == 201
}

// Runs the scene on a "tower" that was shot from a Friday to a Monday, and is missing frame 8.
pub fn with_long_weekend(scene: fn()) {
  with_tower(() => {
    shoot_at(1, "2027-03-05T06:59:59.999", 2.0)
    shoot_at(2, "2027-03-05T07:00:00", 8.0)
    shoot_at(3, "2027-03-05T07:20:00", 9.0)
    shoot_at(4, "2027-03-05T15:59:59.999", 7.0)
    shoot_at(5, "2027-03-05T16:00:00", 3.0)
    shoot_at(6, "2027-03-06T12:00:00", 12.0)
    shoot_at(7, "2027-03-08T07:00:00", 10.0)
    shoot_at(9, "2027-03-08T07:40:00", 4.0)
    shoot_at(10, "2027-03-08T08:00:00", 5.0)
    scene()
  })
}
