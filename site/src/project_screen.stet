// A project's cut, gaps and deflicker table, which follow its changes as they happen.
import tab
import web
import ../../share/api { GapReport, Span, TablePage }
import ../../share/cut { Cut }
import ./backend { Backend }
import ./cut_form { CutForm }

const frames_per_second = 25
const rows_per_page = 50
const gaps_per_step = 100

// How many frames past a gap's end the table begins, when someone follows that gap's link.
const rows_after_gap = 10

// The table goes back from frame `from`, or else from the newest.
view ProjectScreen(name: Text, from: Int? = none) at "/projects/{name}" {
  var report: GapReport? = none
  var rows: TablePage? = none
  var cut: Cut? = none
  var listed_count: Int? = none
  var save_count = 0
  var problem: Text? = none
  var are_gaps_unread = false
  var is_stale = true
  var is_disconnected = false

  // The server also sends an event on each new connection, which covers any that were missed.
  task listen {
    run while tab.visible

    await web.subscribe("/api/projects/{name}/events", heard => {
      @is_disconnected = heard is :disconnected(_)
      if heard is :event(..) { @is_stale = true }
    })
  }

  // An event doesn't restart a read that's under way, or a burst of frames would starve the screen.
  // A save does, since that read could put the old cut back in the form.
  task refresh {
    restart on from, @save_count

    loop {
      @is_stale = false
      await load() catch error {
        is_missing = error.kind is :not_found
        @problem = if is_missing { "There's no such project." } else { error.message }
        if error.kind is :unreachable | :failed { @is_stale = true }
      }

      await sleep(1s)
      await until @is_stale and tab.visible
    }
  }

  fn load() {
    @rows = await Backend.newest_entries(name, from, rows_per_page)

    // A read that's under way may be from before the latest frame, so another has to follow it.
    if load_gaps.running { @is_stale = true } else { load_gaps() }
    @cut = await Backend.cut(name)

    // The count takes a walk of the whole project, so nothing else waits for it.
    @listed_count = (await Backend.list_start(name)).count
    @problem = none
  }

  // The gaps can be a very long reply, so nothing else waits for them. If they can't be read, the
  // old ones go, since the table has moved on.
  action load_gaps() {
    skip if running

    @report = some(await Backend.gaps(name)) catch _ { none }
    @are_gaps_unread = @report is none
    if @are_gaps_unread { @is_stale = true }
  }

  <title>"{name}: time-lapse"</title>
  <main>
    <nav><a href="/">"All projects"</a></nav>
    <h1>{name}</h1>
    if @problem is some(problem) {
      <p class="problem" role="alert">{problem}</p>
    } else if @is_disconnected {
      <p class="problem" role="alert">"Reconnecting. This may be out of date."</p>
    } else if @are_gaps_unread {
      <p class="problem" role="alert">"The gaps can't be read. Trying again."</p>
    }
    if @report is some(report) {
      if report.received is some(received) {
        <p class="summary">{summary(report, received)}</p>
      } else {
        <p>
          "No frames yet. Have the camera POST them to " <code>"/api/projects/{name}/frames"</code>
        </p>
      }
    }
    if @cut is some(cut) {
      <h2>"Cut"</h2>
      <p class="listed">
        if @listed_count is some(count) { {video_summary(count)} } else { "Counting…" }
      </p>
      <p><a href="/api/projects/{name}/render.csv" download>"Download the list as CSV"</a></p>
      <CutForm
        project={name}
        saved={cut}
        on.saved={
          @cut = value
          @save_count += 1
        }
      />
    }
    if @report is some(report) and report.received is some(received) {
      <Gaps project={name} gaps={report.gaps} highest={received.last}/>
    }
    if @rows is some(rows) and (not rows.entries.is_empty() or @report?.received is not none) {
      <DeflickerTable project={name} rows={rows} is_newest={from is none}/>
    }
  </main>
}

// Two decimal places are exact at this rate.
fn video_summary(count: Int) -> Text {
  frames = count.with_noun("frame", "frames")
  seconds = (F64(count) / F64(frames_per_second)).to_fixed(2)
  "{frames} listed: {seconds} seconds at {frames_per_second} frames a second"
}

fn summary(report: GapReport, received: Span) -> Text {
  frames = report.frame_count.with_noun("frame", "frames")
  "{frames} received ({span_text(received)}), {report.missing_count} missing"
}

fn span_text(span: Span) -> Text {
  if span.first == span.last { "{span.first}" } else { "{span.first}–{span.last}" }
}

view Gaps(project: Str, gaps: [Span], highest: Int) {
  var shown_count = gaps_per_step

  <h2>"Gaps"</h2>
  if gaps.is_empty() { <p>"There are no gaps."</p> }
  if gaps.size > @shown_count {
    <button on.click={@shown_count += gaps_per_step}>
      "Show earlier gaps ({gaps.size - @shown_count} more)"
    </button>
  }
  <ul class="gaps">
    for gap in gaps.last_items(@shown_count) key gap.first {
      <li>
        <a href="/projects/{project}?from={min(gap.last + rows_after_gap, highest)}">
          {span_text(gap)}
        </a>
        " "
        <span class="quiet">"{gap.last - gap.first + 1} missing"</span>
      </li>
    }
  </ul>
}

view DeflickerTable(project: Str, rows: TablePage, is_newest: Bool) {
  <h2>"Deflicker table"</h2>
  <p class="quiet">"Newest first, in stops. A positive correction brightens its frame."</p>
  <div class="scrolls">
    <table>
      <thead>
        <tr>
          for title in [
            "Frame", "Captured (UTC)", "Exposure", "Median", "Over frames", "Correction",
          ]
              key title {
            <th scope="col">{title}</th>
          }
        </tr>
      </thead>
      <tbody>
        for entry in rows.entries {
          <tr class.starts-run={entry.window.first == entry.sequence}>
            <th scope="row">{entry.sequence}</th>
            <td>{time_text(entry.captured_at)}</td>
            <td>{entry.exposure.to_fixed(3)}</td>
            <td>{entry.median.to_fixed(3)}</td>
            <td>{span_text(entry.window)}</td>
            <td class.quiet={entry.correction == 0.0}>{correction_text(entry.correction)}</td>
          </tr>
        }
      </tbody>
    </table>
  </div>
  <nav class="pager" aria-label="Pages of the table">
    if not is_newest { <a href="/projects/{project}">"Newest frames"</a> }
    if rows.next is some(next) { <a href="/projects/{project}?from={next}">"Older frames"</a> }
  </nav>
}

// Such as "2027-01-15 08:00:00".
fn time_text(moment: Moment) -> Text { "{moment}".first_bytes(19).replace("T", " ") }

fn correction_text(stops: F64) -> Text {
  if stops == 0.0 { return "none" }
  sign = if stops > 0.0 { "+" } else { "-" }
  "{sign}{stops.abs().to_fixed(3)}"
}
