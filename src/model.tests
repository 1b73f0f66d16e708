// Runs generated uploads and power failures against the real server, and after each one compares
// all that it shows with a plain list of the frames that it should have. The answers here are
// worked out from SPEC.md and README.md alone, in stops, and with none of the server's code.
import json
import server/scenarios { anonymous, power_loss, start }
import ../share/api { Span }
import ./frame_format
import ./helpers { create_project, send_frame, with_server }

with scenarios

// One name begins with the other, so their rows are next to each other in the store.
table Site | project: Str {
  first    | "tower"
  second   | "tower-2"
}

table Light | stops: F64 | bits: u16 {
  night     | -3.0       | 0xc200
  dusk      | 0.0        | 0x0000
  cloud     | 1.25       | 0x3d00
  sun       | 9.5        | 0x48c0
}

// With so few numbers, uploads often repeat one, join two runs or fill a whole window. A capture
// time has nothing to do with its frame's number, as after a camera's clock is reset.
type Number = Int where 0 <= it <= 11
data Shot { site: Site, sequence: Number, capture_ms: u8, light: Light }

type Step = upload(Shot) | upload_without_pixels(Shot) | lose_power
type Steps = List<Step> where it.size <= 24

fn Shot.bytes(self, pixels: Str = "pixels") -> List<u8> {
  frame_format.encode(u32(@sequence), @capture_ms, @light.bits, pixels)
}

// Cuts one project's frames into unbroken runs, in order.
fn runs_of(shots: [Shot]) -> List<List<Shot>> {
  var runs = List<List<Shot>>()
  for shot in shots.sorted_by(it => it.sequence) {
    if not shots.any(other => other.sequence == shot.sequence - 1) { runs.push([]) }
    runs[runs.size - 1].push(shot)
  }

  runs
}

fn span_of(shots: [Shot]) -> Span {
  Span { first: shots[0].sequence, last: shots[shots.size - 1].sequence }
}

fn plain_report(shots: [Shot]) -> api.GapReport {
  spans = runs_of(shots).map(run => span_of(run))
  var gaps = List<Span>()
  for i in 1..spans.size {
    gaps.push(Span { first: spans[i - 1].last + 1, last: spans[i].first - 1 })
  }

  received = if shots.is_empty() { none } else { some(span_of(shots.sorted_by(it => it.sequence))) }
  missing_count = received.map(span => span.last - span.first + 1 - shots.size) else 0
  api.GapReport { frame_count: shots.size, missing_count, received, gaps }
}

fn plain_table(shots: [Shot]) -> List<api.Entry> {
  var entries = List<api.Entry>()
  for run in runs_of(shots) {
    for at, shot in run {
      near = run[max(at - 3, 0)..min(at + 4, run.size)]
      stops = near.map(it => it.light.stops).sorted_by(it => it)
      median = (stops[(stops.size - 1) / 2] + stops[stops.size / 2]) / 2.0
      entries.push(api.Entry {
        sequence: shot.sequence,
        captured_at: Moment.from_ms(shot.capture_ms),
        exposure: shot.light.stops,
        window: span_of(near),
        median,
        correction: median - shot.light.stops,
      })
    }
  }

  entries
}

fn get(site: Site, path: Str) -> scenarios.Reply {
  anonymous().get("/api/projects/{site.project}/{path}")
}

fn play(steps: [Step]) {
  with_server(() => {
    for site in Site.all { expect create_project(site.project).status() == 201 }
    var kept = List<Shot>()
    for step in steps {
      match step {
        :upload(shot) => {
          is_repeat = kept.any(other => other.site == shot.site and other.sequence == shot.sequence)
          status = send_frame(shot.site.project, shot.bytes()).status()
          expect status == if is_repeat { 409 } else { 201 }
          if not is_repeat { kept.push(shot) }
        }
        :upload_without_pixels(shot) => {
          expect send_frame(shot.site.project, shot.bytes("")).status() == 400
        }
        :lose_power => {
          power_loss()
          start([])
        }
      }

      for site in Site.all {
        shots = kept.filter(shot => shot.site == site)
        expect json.decode<api.GapReport>(get(site, "gaps").body) == plain_report(shots)
        expect json.decode<api.TablePage>(get(site, "deflicker").body).entries == plain_table(shots)
      }
    }

    for shot in kept {
      expect get(shot.site, "frames/{shot.sequence}").bytes() == shot.bytes()
    }
  })
}

test "the server agrees with a plain list of frames" (steps: Steps) { play(steps) }

test "it also agrees as a long run fills in out of order, with capture times that tie and fall" {
  play([11, 0, 5, 6, 2, 9, 4, 1, 10, 7, 3, 8].map(sequence => Step.upload(Shot {
    site: :first,
    sequence,
    capture_ms: u8(200 - sequence / 2),
    light: Light.all[sequence * 3 % 4],
  })))
}
