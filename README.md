# Time-Lapse Frame Sequencer

This is an HTTP service for a camera that shoots a time-lapse over weeks. It stores the frames as they're uploaded, and lists the gaps where the camera rebooted or a card filled up. It also works out how much to brighten or darken each frame, so that the video doesn't pulse.

Each camera has a project. You choose which of its frames to render by saving a **cut**, and download them with their corrections as a CSV file. A web page shows the gaps and the corrections as frames arrive, and has a form for the cut.

**Nobody signs in,** so anyone who can reach the service can read and add frames, and replace a cut.

## Running it

Build the service, and start it:

    stet build
    tmp/main

The page is at http://127.0.0.1:8080. `HOST` and `PORT` change that address, `HOSTS` lists the names that the service answers to, and `DATA` is the folder for its data (data/ by default).

Then run this in another terminal. It needs Python 3, and curl 7.82 or later.

```sh
api=http://127.0.0.1:8080/api/projects
send() { curl --silent --show-error --write-out '\n' "$@"; }

# Stands in for the camera. It takes a frame's number and its exposure.
frame() {
  python3 -c "import struct, sys; sys.stdout.buffer.write(
    struct.pack('>4sIQe', b'TLF1', $1, 1800000000000 + $1 * 60000, $2) + b'pixels')"
}

# Create a project, and upload five frames. Frame 2 is too bright, and 5 and 6 are missing.
send $api --json '{"name": "tower"}'
frame 1 1.0 | send $api/tower/frames --data-binary @-
frame 2 2.5 | send $api/tower/frames --data-binary @-
frame 3 1.0 | send $api/tower/frames --data-binary @-
frame 4 0.5 | send $api/tower/frames --data-binary @-
frame 7 4.0 | send $api/tower/frames --data-binary @-
send $api/tower/gaps

# Leave frame 4 out of the video, and download the list to render.
send -X PUT $api/tower/cut --json '{"skip": [{"first": 4, "last": 4}]}'
curl --silent --show-error $api/tower/render.csv --output render.csv
```

The file render.csv then says to darken frame 2 by 1.5 stops. Frame 7 is left alone, because it's across a gap from the others.

```csv
position,sequence,captured_at,exposure,median,correction
1,1,2027-01-15T08:01:00.000Z,1,1,0
2,2,2027-01-15T08:02:00.000Z,2.5,1,-1.5
3,3,2027-01-15T08:03:00.000Z,1,1,0
4,7,2027-01-15T08:07:00.000Z,4,4,0
```

## A frame

A frame is a short header and then its pixels. The header's numbers are big-endian.

| Offset | Bytes | Field |
|-|-|-|
| 0 | 4 | `TLF1` |
| 4 | 4 | Sequence number, unsigned |
| 8 | 8 | Capture time, in milliseconds since 1970 (UTC), unsigned, up to the end of the year 9999 |
| 16 | 2 | Exposure in stops, as a finite IEEE 754 16-bit float. More is brighter |
| 18 | 1 or more | Pixels, in any encoding |

An upload may have a `content-digest` header, such as `sha-256=:BASE64:`, for all of the frame's bytes. If it has a `sha-256` entry that isn't the body's SHA-256, or can't be read, the upload gets 400 `bad_digest`. Nothing is stored, and the number stays free. A repeat or a malformed frame is refused as such, whatever its digest. Other algorithms are ignored.

## The deflicker table

A **gap** is a range of missing sequence numbers, and the frames between two gaps are an **unbroken run**. The table has an entry for every stored frame.

A frame's **window** is the frame and up to three on each side, stopping at a gap. Its **median** is the middle exposure in the window, or the mean of the two middle ones. Its **correction** is the median minus its own exposure: brighten the frame by that many stops.

## The cut and the render list

The render list has the frames that a project's cut chooses, each with a correction of its own. A cut has these fields, and any that it was saved without has its default.

| Field | Values | Default |
|-|-|-|
| `utc_offset` | Minutes, -720 to 840, added to capture time to give local time | 0 |
| `first_day`, `last_day` | Local dates such as `2027-03-05`, both included | null: unbounded |
| `weekdays` | One or more of `mon` to `sun` | All seven |
| `start`, `end` | Local times, `00:00` to `23:59`; `end` is excluded | `00:00` |
| `skip` | Up to 1,000 ranges of sequence numbers, written like gaps. They may overlap, be unordered, or name frames that haven't arrived | Empty |
| `every` | Minutes, 0 to 1,440 | 0 |
| `reach` | Frames, 0 to 100 | 3 |
| `full_windows` | `true` or `false` | `false` |

A stored frame **passes** if its own local date, weekday and time fit, and it isn't skipped. If `end` isn't after `start`, the hours run through midnight, so equal times mean all day.

With `every` at 0, all passing frames are **listed**. Otherwise each local day is divided from midnight into slots of that length, and a passing frame is left out if the previous passing frame, by sequence number, is in the same slot of the same day. Listed frames go in sequence order, with `position` counting from 1.

A listed frame's window is itself and up to `reach` listed frames on each side, stopping at a gap. Leaving a frame out makes no gap, and a missing number is a gap even if it's skipped. Its median and correction follow from that window as in the deflicker table.

With `full_windows` true, a window that comes up short on one side, at an end of the video or at a gap, makes up the difference from the other side, nearest listed frames first. So it has twice `reach` plus one frames, or all the listed frames of its unbroken run if there are fewer. It still never crosses a gap, and a window that's already full stays as it is.

## The page

A project's page shows its gaps and its deflicker table. It has a form for the cut, where ranges to skip are written as in `7, 120-180`. A comma that has a digit just before it and exactly three just after it is refused, since `12,345` could be one number or two. The page also shows the listed count, the video's length at 25 frames a second, and a link to the CSV.

A field keeps what you typed only while its value differs from the saved cut's, or can't be read. Otherwise it follows the next change to its saved value. Spelling doesn't count, so `09` is 9. The seven weekday boxes are one field, whose value is the set of days.

## Routes

| Route | What it does |
|-|-|
| `GET /api/projects` | Lists the projects, with their counts of frames |
| `POST /api/projects` | Creates one from `{"name": …}`. A name is 1 to 64 of `a-z`, `0-9` and `-`. One that's in use gets 409 `name_taken` |
| `POST /api/projects/NAME/frames` | Stores the body as a frame, and replies 201 with its header's fields, `size` and `sha256`. A stored number gets 409 `duplicate_sequence`. A malformed frame gets 400 `too_short`, `bad_magic`, `bad_capture_time` or `bad_exposure`, and one that doesn't match its `content-digest` gets 400 `bad_digest` |
| `GET /api/projects/NAME/frames/SEQUENCE` | Downloads a frame as it was uploaded |
| `GET /api/projects/NAME/gaps` | Gives `frame_count`, `missing_count`, the range `received`, and all the `gaps`, as they stood at one moment, even if memory is full. A range is `{"first": 4, "last": 5}`, and includes both ends |
| `GET /api/projects/NAME/deflicker` | Gives a page of `entries`, each with `sequence`, `captured_at`, `exposure`, `window`, `median` and `correction`. It takes `from` (a sequence number), `order` (`ascending` or `descending`) and `limit` (1,000 by default, and 10,000 at most). Pass `next` as `from` until it's null |
| `GET /api/projects/NAME/cut` | Gives the whole cut |
| `PUT /api/projects/NAME/cut` | Replaces it, with defaults for omitted fields, and replies with it. Any other field or value, including backward dates or ranges, gets 400 with a `field` such as `last_day` or `skip[2].first` |
| `GET /api/projects/NAME/render` | Gives the `count` of all listed frames, a page of `entries`, and `next`. An entry is like the table's, plus `position`, and its `window` gives sequence numbers. `from` (1 by default) and `next` are positions, and `limit` is as in the table. It takes no `order`, and is always in sequence order |
| `GET /api/projects/NAME/render.csv` | Downloads the whole list as it stood at one moment, unrounded, under the heading `position,sequence,captured_at,exposure,median,correction` |
| `GET /api/projects/NAME/events` | Sends the server-sent event `changed` at once, and again when frames arrive or a different cut is saved |
| `GET /healthz` | Says whether the service is up |

A refusal is `{"error": CODE, "message": …}`, and a GET of any other address under /api gets 404 `not_found`.

## Limits

- A frame may be 256 MiB, a project may have 1,000,000 frames and 16 TiB, and there may be 1,000 projects. Memory may run out first, since all projects share it and a million frames need about 1 GB.
- There are at most 100 event streams in all.
- **A camera that starts counting again needs a new project.** Its frames that repeat stored numbers are refused, but any that fall in an old gap are accepted. That closes the gap for good with pictures from another day, and medians then run across it.
- **A frame that's cut short before it's sent is stored as it came,** as from a full card, or as the first piece of an upload that's split by `content-range`. The header has no length, so the part looks whole, and the whole frame then gets 409.
- A frame whose file is damaged on disk gets 503, and can't be sent again, so back up the data.
- The save of a cut that arrives last wins, even if it's from a page that's behind or a request that was delayed.
- Without `HOSTS`, another site's page may be able to read the service.

## What's proved, and what's tested

The gaps, the deflicker table and the render list are proved to be worked out as described above, for any stored frames and any cut. It's also proved that a repeated number is refused, and that no route replaces or removes a stored frame. The HTTP around those, the page, and surviving a crash are only tested.

`stet prove` checks the proofs, and `stet test --scripts` runs the tests.

### Proved

The proofs take the store's library on trust.

- **The gaps** are exactly the numbers missing between a project's lowest and highest frame, in order and merged. The counts of frames and of missing numbers are right, and the list of projects has every project with its own count.
- **An entry** of the table or the render list shows its own frame's time and exposure, and has the window that's described above, which never crosses a gap. Its median is that window's, and its correction is the median minus the exposure. The correction is 0 just when those are equal, so a run of steady exposure isn't corrected. Converting to stops loses less than a billionth of a stop.
- **The render list** has just the frames that the cut chooses, once each, in order and numbered without holes. With the default cut, it has the table's frames and values.
- **A page** of either has just the entries that were asked for, in order, and its `next` leads to the rest. For the same frames and cut, a listed frame has the same window, median and correction on every page and in every batch of the CSV. Each batch begins where the one before it ends.
- **A header** is accepted just when it follows the format, and gives the number and the time that are in its bytes.
- **An upload** is filed under the project in its address with the header that was read, and is acknowledged only after the store has saved it. Unless the store refuses it, as for lack of room, it's added just if its number is free and it matches each SHA-256 that was read from its `content-digest`. Otherwise it changes nothing.
- **A cut** whose dates are backward is refused, and changes nothing. Any other valid cut becomes the project's, and changes no frame and no other project's cut.
- **The store** is opened with the limits above on a project's frames and bytes, and with none on all projects' bytes together.

### Only tested

- **Requests and replies.** The tests cover reading an address, a query, a body and a `content-digest`, refusing a cut's other bad values, handing the right data to the proved code, and writing the JSON and the CSV. They compare the server with a plain model over generated uploads and cuts (src/model.tests). Only reading a header and working out one correction of the table are proved never to panic.
- **Exposures.** All 65,536 16-bit floats are tested to be decoded exactly or refused, and converting to stops is tested to round nothing at all.
- **Crashes.** In simulation, a frame's bytes come back unchanged, and an acknowledged frame or cut survives races, crashes, power failures and disk faults. A failed upload leaves no frame, and its file is removed by the next start that follows a save, except after some power failures (NOTES.md).
- **Long replies.** The gaps and the CSV have every batch, and stay at one moment while the project changes. The gaps take little memory, however many there are.
- **Running out of room.** The limits are checked on every change, and their refusals are tested with 1,000 projects that each have room for three frames and 1,000 bytes (src/limits.tests). Nothing has tried 16 TiB.
- **The page and its events.** They run in a simulated browser, where the cut's form is also compared with a plain model (src/form_model.tests).
- **The built program.** test/shoot.py compares it with Python's own floats, calendar and median, with the largest frame, the largest cut and a kill. test/readme_example.py runs the example above.

Two slow checks are run by hand. `slow/full_memory.py tmp/main` fills the server's memory with frames, and then reads everything. `FRAMES=1000000 PROGRAM=tmp/main test/shoot.py` fills a real project, which takes about 8 minutes.
