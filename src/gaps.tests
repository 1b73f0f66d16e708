import sha256
import tasks
import server/store
import ./state { fake_frame }

// Joins the totals and the batches, as the route does.
fn report(frames: Frames, project: Str) -> api.GapReport {
  var walk = Walk(frames, project), gaps = List<Span>()
  while walk.next_batch() is some(batch) { gaps.extend(batch) }
  Totals { frame_count, missing_count, received } = totals(frames, project)
  api.GapReport { frame_count, missing_count, received, gaps }
}

// The other two projects are on each side of "tower" in the table, and have to be ignored.
fn report_for(sequences: [Int]) -> api.GapReport {
  var frames: Frames = store.Table()
  for other in ["towe", "tower-2"] { frames.put((other, 4), fake_frame()) }
  for sequence in sequences { frames.put(("tower", sequence), fake_frame()) }
  report(frames, "tower")
}

expect report_for([])
  == api.GapReport { frame_count: 0, missing_count: 0, received: none, gaps: [] }

expect report_for([0, 0xffff_ffff]).gaps == [Span { first: 1, last: 0xffff_fffe }]

expect report_for([10, 2, 3, 7, 9]) == api.GapReport {
  frame_count: 5,
  missing_count: 4,
  received: Span { first: 2, last: 10 },
  gaps: [Span { first: 4, last: 6 }, Span { first: 8, last: 8 }],
}

test "the gaps are those that a search of every number finds" (drawn: List<u8>) {
  sequences = drawn.map(n => Int(n))
  var expected = List<Span>(), missing_count = 0
  for n in 0..256 {
    is_inside = sequences.any(other => other < n) and sequences.any(other => other > n)
    if not is_inside or sequences.has(n) { continue }
    missing_count += 1
    if sequences.has(n - 1) { expected.push(Span { first: n, last: n }) }
    expected[expected.size - 1].last = n
  }

  found = report_for(sequences)
  expect found.gaps == expected
  expect found.missing_count == missing_count and found.frame_count == Set.of(sequences).size
}

// Whether 20,000 frames' totals and gaps are read rightly in little memory, since a server whose
// memory is full gives a request only about 1% of it. `missing_after` says how many numbers are
// missing after each frame.
fn is_read_in_little_memory(missing_after: fn(Int) -> Int) -> Bool {
  var frames: Frames = store.Table(), sequence = 0, expected = sha256.Sha256.new()
  for i in 0..20_000 {
    frames.put(("tower", sequence), fake_frame())
    missing = missing_after(i)
    if missing > 0 and i < 19_999 { expected.add("{sequence + 1}-{sequence + missing},") }
    sequence += missing + 1
  }

  found = tasks.isolated(limits: tasks.Limits { memory: 128 << 10 }, () => {
    var walk = Walk(frames, "tower"), hash = sha256.Sha256.new()
    while walk.next_batch() is some(batch) {
      for gap in batch { hash.add("{gap.first}-{gap.last},") }
    }

    (totals(frames, "tower").frame_count, hash.digest())
  })

  found == (20_000, expected.digest())
}

expect is_read_in_little_memory(i => Int(i == 6))  // Only number 7 is missing.

test "any shoot's gaps are read in little memory, however many it has" (holes: [u8; 3]) {
  expect is_read_in_little_memory(i => Int(holes[i % 3]))
}
