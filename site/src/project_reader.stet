// Keeps what a project's screen shows up to date with the server.
import tab
import web
import ../../share/api { GapReport, Span, TablePage }
import ../../share/cut { Cut }
import ./backend { Backend }

const rows_per_page = 50
const reconnecting = "Reconnecting. This may be out of date."
const retrying_gaps = "The gaps can't be read. Trying again."

// What the last read of the gaps found.
pub type KnownGaps =
  | not_read_yet
  | unreadable
  | no_frames
  | found(report: GapReport, received: Span)

fn KnownGaps.of(take report: GapReport) -> KnownGaps {
  received = report.received else return :no_frames
  :found(report, received)
}

// The table goes back from frame `from`, or else from the newest.
pub helper project_reader(name: Str, from: Int?) {
  pub var rows: TablePage? = none
  pub var cut: Cut? = none
  pub var listed_count: Int? = none
  var read_warning: Text? = none
  var save_count = 0
  live listener = event_listener(name)
  live gap_reads = gap_reader(name)

  pub live gaps = @gap_reads.gaps

  // Either read may be the first to see a frame.
  pub live has_frames = @gaps is :found(..) or (@rows is some(rows) and rows.entries.size > 0)

  // Why the screen may be out of date. The most serious reason comes first.
  pub live warning: Text? = @read_warning else @listener.warning else @gap_reads.warning

  // An event doesn't restart a read that's under way, or a burst of frames would starve the screen.
  // A save does, since that read could put the old cut back in the form.
  task refresh {
    restart on from, @save_count

    loop {
      (events_before, misses_before) = (@listener.event_count, @gap_reads.miss_count)
      var should_retry = false
      await read_all() catch error {
        is_missing = error.kind is :not_found
        @read_warning = if is_missing { "There's no such project." } else { error.message }
        should_retry = error.kind is :unreachable | :failed
      }

      await sleep(1s)
      await until tab.visible
        and (should_retry
          or @listener.event_count > events_before
          or @gap_reads.miss_count > misses_before)
    }
  }

  // The table comes first, so that nothing changes unless it can be read. The count comes last,
  // since it takes a walk of the whole project.
  fn read_all() {
    @rows = await Backend.newest_entries(name, from, rows_per_page)
    @gap_reads.start()
    @cut = await Backend.cut(name)
    @listed_count = (await Backend.list_start(name)).count
    @read_warning = none
  }

  // Shows a cut that this page has just saved, and reads the rest again at once.
  pub fn show_saved(saved: Cut) {
    @cut = saved
    @save_count += 1
  }
}

// The server also sends an event on each new connection, which covers any that were missed.
helper event_listener(name: Str) {
  pub var event_count = 0
  pub var warning: Text? = none

  task listen {
    run while tab.visible

    await web.subscribe("/api/projects/{name}/events", heard => {
      @warning = if heard is :disconnected(_) { reconnecting } else { none }
      if heard is :event(..) { @event_count += 1 }
    })
  }
}

// The gaps can be a very long reply, so they're read beside the rest, and nothing waits for them.
helper gap_reader(name: Str) {
  pub var gaps = KnownGaps.not_read_yet
  pub live warning: Text? = if @gaps is :unreadable { retrying_gaps } else { none }

  // How many calls of `start` have brought no fresh gaps, and so need another.
  pub var miss_count = 0

  // A read that's under way may be from before the latest frame, so it doesn't serve this call.
  pub fn start() {
    if read.running { @miss_count += 1 } else { read() }
  }

  // If this fails, the old gaps go, since the table has moved on.
  action read() {
    skip if running

    @gaps = KnownGaps.of(await Backend.gaps(name)) catch _ { KnownGaps.unreadable }
    if @gaps is :unreadable { @miss_count += 1 }
  }
}
