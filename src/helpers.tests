// Steps that the scenario tests share. They run the real server on a simulated network, disk and
// clock.
import half { F16 }
import json
import server/scenarios { Reply, anonymous }
import ./frame_format
import ./main

pub fn with_server(scene: fn()) { scenarios.run(main.main, scene) }

pub fn create_project(name: Str) -> Reply {
  anonymous().post("/api/projects", json.object().put("name", name).finish())
}

// A frame that was shot `sequence` minutes after 2027-01-15 08:00 UTC.
pub fn frame(sequence: Int, stops: F64 = 0.0, pixels: [u8] = "pixels") -> List<u8> {
  capture_ms = 1_800_000_000_000 + sequence % 1_000_000 * 60_000
  frame_format.encode(u32(sequence), u64(capture_ms), F16.from_f64(stops).bits(), pixels)
}

pub fn send_frame(project: Str, bytes: [u8]) -> Reply {
  anonymous().call_with_bytes("POST", "/api/projects/{project}/frames", bytes)
}

// Runs the scene on a server that has one empty project, called "tower".
pub fn with_tower(scene: fn()) {
  with_server(() => {
    expect create_project("tower").status() == 201
    scene()
  })
}

// Uploads an unbroken run of frames to "tower".
pub fn shoot(first: Int, exposures: [F64]) {
  for i, stops in exposures {
    expect send_frame("tower", frame(first + i, stops)).status() == 201
  }
}

pub fn put_cut(project: Str, cut: Str) -> Reply {
  anonymous().put("/api/projects/{project}/cut", cut)
}

pub fn save_cut(cut: Str) { expect put_cut("tower", cut).status() == 200 }

// Working hours, an hour east of Greenwich, with any more fields that are given.
pub fn working_cut(more: Str = "") -> Text {
  hours = `{"utc_offset": 60, "weekdays": ["mon", "tue", "wed", "thu", "fri"], `
    + `"start": "08:00", "end": "17:00"`
  if more.is_empty() { hours + "}" } else { "{hours}, {more}}" }
}
