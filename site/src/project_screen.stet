// A project's cut, gaps and deflicker table, which follow its changes as they happen.
import ../../share/api { GapReport, Span, TablePage }
import ./cut_form { CutForm }
import ./project_reader { project_reader }

const frames_per_second = 25
const gaps_per_step = 100

// How many frames past a gap's end the table begins, when someone follows that gap's link.
const rows_after_gap = 10

// The table goes back from frame `from`, or else from the newest.
view ProjectScreen(name: Text, from: Int? = none) at "/projects/{name}" {
  live project = project_reader(name, from)

  <title>"{name}: time-lapse"</title>
  <main>
    <nav><a href="/">"All projects"</a></nav>
    <h1>{name}</h1>
    if @project.warning is some(warning) { <p class="problem" role="alert">{warning}</p> }
    match @project.gaps {
      :found(report, received) => <p class="summary">{summary(report, received)}</p>
      :no_frames => {
        <p>
          "No frames yet. Have the camera POST them to " <code>"/api/projects/{name}/frames"</code>
        </p>
      }
      :not_read_yet | :unreadable => {}
    }
    if @project.cut is some(cut) {
      <h2>"Cut"</h2>
      <p class="listed">
        if @project.listed_count is some(count) { {video_summary(count)} } else { "Counting…" }
      </p>
      <p><a href="/api/projects/{name}/render.csv" download>"Download the list as CSV"</a></p>
      <CutForm project={name} saved={cut} on.saved={@project.show_saved(value)}/>
    }
    if @project.gaps is :found(report, received) {
      <Gaps project={name} gaps={report.gaps} highest={received.last}/>
    }
    if @project.has_frames and @project.rows is some(rows) {
      <DeflickerTable project={name} rows={rows} is_newest={from is none}/>
    }
  </main>
}

// Two decimal places are exact at this rate.
fn video_summary(count: Int) -> Text {
  frames = count.with_noun("frame", "frames")
  seconds = (F64(count) / F64(frames_per_second)).to_fixed(2)
  "{frames} listed: {seconds} seconds at {frames_per_second} frames a second"
}

fn summary(report: GapReport, received: Span) -> Text {
  frames = report.frame_count.with_noun("frame", "frames")
  "{frames} received ({span_text(received)}), {report.missing_count} missing"
}

fn span_text(span: Span) -> Text {
  if span.first == span.last { "{span.first}" } else { "{span.first}–{span.last}" }
}

view Gaps(project: Str, gaps: [Span], highest: Int) {
  var shown_count = gaps_per_step

  <h2>"Gaps"</h2>
  if gaps.is_empty() { <p>"There are no gaps."</p> }
  if gaps.size > @shown_count {
    <button on.click={@shown_count += gaps_per_step}>
      "Show earlier gaps ({gaps.size - @shown_count} more)"
    </button>
  }
  <ul class="gaps">
    for gap in gaps.last_items(@shown_count) key gap.first {
      <li>
        <a href="/projects/{project}?from={min(gap.last + rows_after_gap, highest)}">
          {span_text(gap)}
        </a>
        " "
        <span class="quiet">"{gap.last - gap.first + 1} missing"</span>
      </li>
    }
  </ul>
}

view DeflickerTable(project: Str, rows: TablePage, is_newest: Bool) {
  <h2>"Deflicker table"</h2>
  <p class="quiet">"Newest first, in stops. A positive correction brightens its frame."</p>
  <div class="scrolls">
    <table>
      <thead>
        <tr>
          for title in [
            "Frame", "Captured (UTC)", "Exposure", "Median", "Over frames", "Correction",
          ]
              key title {
            <th scope="col">{title}</th>
          }
        </tr>
      </thead>
      <tbody>
        for entry in rows.entries {
          <tr class.starts-run={entry.window.first == entry.sequence}>
            <th scope="row">{entry.sequence}</th>
            <td>{time_text(entry.captured_at)}</td>
            <td>{entry.exposure.to_fixed(3)}</td>
            <td>{entry.median.to_fixed(3)}</td>
            <td>{span_text(entry.window)}</td>
            <td class.quiet={entry.correction == 0.0}>{correction_text(entry.correction)}</td>
          </tr>
        }
      </tbody>
    </table>
  </div>
  <nav class="pager" aria-label="Pages of the table">
    if not is_newest { <a href="/projects/{project}">"Newest frames"</a> }
    if rows.next is some(next) { <a href="/projects/{project}?from={next}">"Older frames"</a> }
  </nav>
}

// Such as "2027-01-15 08:00:00".
fn time_text(moment: Moment) -> Text { "{moment}".first_bytes(19).replace("T", " ") }

fn correction_text(stops: F64) -> Text {
  if stops == 0.0 { return "none" }
  sign = if stops > 0.0 { "+" } else { "-" }
  "{sign}{stops.abs().to_fixed(3)}"
}
