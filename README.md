# Time-Lapse Frame Sequencer

An HTTP service that stores a time-lapse camera's frames, lists the gaps in their sequence numbers, and builds a deflicker table from a moving median of exposure that never bridges a gap. Each project has a cut, which chooses the frames to render, and gives a list of them with their own corrections. A page shows the gaps and the table, edits the cut, and updates as frames arrive. If it can't read the gaps, it says so, keeps trying, and still shows the cut and the table.

**Nobody signs in,** so anyone who can reach the service can read and add frames.

## Running it

    stet build
    tmp/main

The page is at http://127.0.0.1:8080. `HOST` and `PORT` change that address, `HOSTS` lists the names that the service answers to, and `DATA` is the folder for its data (data/ by default).

This creates a project, and uploads frames 1, 2, 3 and 6:

    api=http://127.0.0.1:8080/api/projects
    curl $api --json '{"name": "tower"}'

    frame() {
      python3 -c "import struct, sys, time; sys.stdout.buffer.write(
        struct.pack('>4sIQe', b'TLF1', $1, int(time.time() * 1000), $2) + b'pixels')"
    }

    frame 1 1.0 | curl $api/tower/frames --data-binary @-
    frame 2 2.5 | curl $api/tower/frames --data-binary @-
    frame 3 1.0 | curl $api/tower/frames --data-binary @-
    frame 6 4.0 | curl $api/tower/frames --data-binary @-

    curl $api/tower/gaps        # one gap, from 4 to 5
    curl $api/tower/deflicker   # frame 2 is corrected by -1.5, and the others by 0

    curl -X PUT $api/tower/cut --json '{"skip": [{"first": 2, "last": 2}]}'
    curl $api/tower/render.csv  # frames 1, 3 and 6

## A frame

Numbers are big-endian.

| Offset | Bytes | Field |
|-|-|-|
| 0 | 4 | `TLF1` |
| 4 | 4 | Sequence number, unsigned |
| 8 | 8 | Capture time, in milliseconds since 1970 (UTC), unsigned, up to the end of the year 9999 |
| 16 | 2 | Exposure in stops, as a finite IEEE 754 16-bit float. More is brighter |
| 18 | 1 or more | Pixels, in any encoding |

An upload may have a `content-digest` header, such as `sha-256=:BASE64:`, for all of the frame's bytes. If it has a `sha-256` entry that isn't the body's SHA-256, or can't be read, the upload gets 400 `bad_digest`. Nothing is stored, and the number stays free. A repeat or a malformed frame is refused as such, whatever its digest. Other algorithms are ignored.

**A camera that starts counting again needs a new project.** Its frames that repeat stored numbers are refused, but any that fall in an old gap are accepted. That closes the gap for good with pictures from another day, and medians then run across it.

**A frame that's cut short before it's sent is stored as it came,** as from a full card, or as the first piece of an upload that's split by `content-range`. The header has no length, so the part looks whole, and the whole frame then gets 409.

## The deflicker table

A frame's **window** is the frame and up to three on each side, stopping at a gap. Its **median** is the middle exposure in the window, or the mean of the two middle ones. Its **correction** is the median minus its own exposure: brighten the frame by that many stops.

## The cut and the render list

| Field | Values | Default |
|-|-|-|
| `utc_offset` | Minutes, -720 to 840, added to capture time to give local time | 0 |
| `first_day`, `last_day` | Local dates such as `2027-03-05`, both included | null: unbounded |
| `weekdays` | One or more of `mon` to `sun` | All seven |
| `start`, `end` | Local times, `00:00` to `23:59`; `end` is excluded | `00:00` |
| `skip` | Up to 1,000 ranges of sequence numbers, written like gaps. They may overlap, be unordered, or name frames that haven't arrived | Empty |
| `every` | Minutes, 0 to 1,440 | 0 |
| `reach` | Frames, 0 to 100 | 3 |
| `full_windows` | `true` or `false` | `false` |

A stored frame **passes** if its own local date, weekday and time fit, and it isn't skipped. If `end` isn't after `start`, the hours run through midnight, so equal times mean all day.

With `every` at 0, all passing frames are **listed**. Otherwise each local day is divided from midnight into slots of that length, and a passing frame is left out if the previous passing frame, by sequence number, is in the same slot of the same day. Listed frames go in sequence order, with `position` counting from 1.

A listed frame's window is itself and up to `reach` listed frames on each side, stopping at a gap. Leaving a frame out makes no gap, and a missing number is a gap even if it's skipped. Its median and correction follow from that window as in the deflicker table.

With `full_windows` true, a window that comes up short on one side, at an end of the video or at a gap, makes up the difference from the other side, nearest listed frames first. So it has twice `reach` plus one frames, or all the listed frames of its unbroken run if there are fewer. It still never crosses a gap, and a window that's already full stays as it is.

The project's page has a form for the cut, where ranges to skip are written as in `7, 120-180`. A comma that has a digit just before it and exactly three just after it is refused, since `12,345` could be one number or two. The page also shows the listed count, the video's length at 25 frames a second, and a link to the CSV.

A field keeps what you typed only while its value differs from the saved cut's, or can't be read. Otherwise it follows the next change to its saved value. Spelling doesn't count, so `09` is 9. The seven weekday boxes are one field, whose value is the set of days.

## Routes

| Route | What it does |
|-|-|
| `GET /api/projects` | Lists the projects, with their counts of frames |
| `POST /api/projects` | Creates one from `{"name": …}`. A name is 1 to 64 of `a-z`, `0-9` and `-`. One that's in use gets 409 `name_taken` |
| `POST /api/projects/NAME/frames` | Stores the body as a frame, and replies 201 with its header's fields, `size` and `sha256`. A stored number gets 409 `duplicate_sequence`. A malformed frame gets 400 `too_short`, `bad_magic`, `bad_capture_time` or `bad_exposure`, and one that doesn't match its `content-digest` gets 400 `bad_digest` |
| `GET /api/projects/NAME/frames/SEQUENCE` | Downloads a frame as it was uploaded |
| `GET /api/projects/NAME/gaps` | Gives `frame_count`, `missing_count`, the range `received`, and all the `gaps`, as they stood at one moment, even if memory is full. A range is `{"first": 4, "last": 5}`, and includes both ends |
| `GET /api/projects/NAME/deflicker` | Gives a page of `entries`, each with `sequence`, `captured_at`, `exposure`, `window`, `median` and `correction`. It takes `from` (a sequence number), `order` (`ascending` or `descending`) and `limit` (1,000 by default, and 10,000 at most). Pass `next` as `from` until it's null |
| `GET /api/projects/NAME/cut` | Gives the whole cut |
| `PUT /api/projects/NAME/cut` | Replaces it, with defaults for omitted fields, and replies with it. Any other field or value, including backward dates or ranges, gets 400 with a `field` such as `last_day` or `skip[2].first` |
| `GET /api/projects/NAME/render` | Gives the `count` of all listed frames, a page of `entries`, and `next`. An entry is like the table's, plus `position`, and its `window` gives sequence numbers. `from` (1 by default) and `next` are positions, and `limit` is as in the table |
| `GET /api/projects/NAME/render.csv` | Downloads the whole list as it stood at one moment, unrounded, under the heading `position,sequence,captured_at,exposure,median,correction` |
| `GET /api/projects/NAME/events` | Sends the server-sent event `changed` at once, and again when frames arrive or a different cut is saved |
| `GET /healthz` | Says whether the service is up |

A refusal is `{"error": CODE, "message": …}`, and a GET of any other address under /api gets 404 `not_found`. A frame may be 256 MiB, a project may have 1,000,000 frames and 16 TiB, and there may be 1,000 projects. Memory may run out first, since all projects share it: a million frames need about 1 GB.

## Limits

- The save that arrives last wins, even from a page that's behind or a request that was delayed.
- A frame whose file is damaged on disk gets 503, and can't be sent again, so back up the data.
- There are at most 100 event streams in all.
- The render list takes no `order`, and is always in sequence order.
- Without `HOSTS`, another site's page may be able to read the service.

## What's proved, and what's tested

These are proved for any stored frames, taking the store's library on trust.

The gaps:
- They're exactly the numbers missing between a project's lowest and highest frame, in order and merged into ranges. They're worked out in batches, and that's proved of all the batches together.
- `frame_count` is how many frames the project has, and `missing_count` is how many numbers are in its gaps. Together they count each number from the lowest frame to the highest once.
- The list of projects has every project, with its own `frame_count`.

The deflicker table:
- A frame's window is just the frames of its own unbroken run that are at most three away, and its median is the median of their exposures. Nothing across a gap, or in another project, changes its median or its correction.
- A frame's exposure plus its correction is its median, and the correction is 0 just when the exposure equals the median. A run of steady exposure isn't corrected at all.
- Each entry shows its own frame's capture time, window, exposure, median and correction. The last three are within a billionth of a stop of the exact values.
- A page has just the stored frames from `from` up to `next`, once each and in the order that was asked for. It has no more than `limit`, only the last page is short, and `next` is a stored frame.

The render list:
- It has just the frames that the cut chooses, once each, in sequence order, at positions from 1 to `count` with no holes.
- A page has just the positions that were asked for, and `next` is the following one if there is one. The CSV is built in batches of 1,000 rows, and each batch begins where the one before it ends.
- With `full_windows` false, a frame's window is just the listed frames of its own unbroken run that are at most `reach` positions away. With it true, the window also has the nearest others of that run, up to twice `reach` plus one in all. It's then short only if it has every listed frame of the run.
- Each entry shows its own frame's capture time and exposure, and the median of the listed frames in its window. Its correction is the median minus its exposure, and is 0 just when they're equal. If a run's listed frames all have the same exposure, none is corrected.
- For the same frames and cut, a frame has the same window, median and correction on every page and in every batch of the CSV.
- With the default cut, every stored frame is listed, with the deflicker table's window, median and correction.

Saving:
- A header is accepted just when it follows the format, its sequence number and capture time are those in its bytes, and reading it never panics. Decoding the 16-bit float, and telling whether it's finite, is only tested, though for all 65,536 of them.
- An upload is filed under the project in its address, with the number, time and exposure from the header that was read. It's acknowledged only after the frame has been added and the store has saved its file.
- A frame is refused, and changes nothing, if its number is already stored, or if a SHA-256 that was read from its `content-digest` isn't the one that the store worked out for its file. Reading that header is only tested. Any other frame is added, unless the store refuses it, as for lack of room.
- No route replaces or removes a stored frame's record. That's also checked on every change.
- A cut whose dates are backward is refused, and changes nothing. Saving any other valid cut makes it the project's cut, and changes no frame and no other project's cut.
- The store is opened with limits of 1,000,000 frames and 16 TiB for each project, and none on all projects' bytes together.

The proofs cover working out these answers and changes, and not the HTTP around them. So these are only tested, partly by comparing the server with a plain list of frames over generated uploads and cuts (src/model.tests):
- Reading a request's address, query and body, refusing a cut's other bad values, and handing the right project, cut and bytes to the proved code.
- Writing the JSON and the CSV, and filling in an upload's reply.
- That a request gets an answer at all. Only reading a header and working out one frame's correction in the deflicker table are proved never to panic.

The limits on frames, bytes and projects are checked on every change as the server runs. Their refusals are only tested, as is that one leaves the frames, the gaps and the table as they were (src/limits.tests). Those tests have the real limit of 1,000 projects, but room for just three frames and 1,000 bytes in each. `FRAMES=1000000` makes test/shoot.py fill a real project, which takes about 8 minutes. Nothing has tried 16 TiB.

These are only tested too:
- That converting to stops rounds nothing at all.
- That a frame's bytes come back unchanged, that an acknowledged frame survives racing uploads, crashes, power failures and disk faults, and that a failed upload leaves no frame, in simulation. Its file is removed too, at the latest when the server starts after saving something else, except after some power failures (NOTES.md).
- That a saved cut survives crashes, power failures and disk faults, in simulation.
- That the CSV has every batch, with its numbers unrounded, and stays at one moment while a frame and a cut arrive.
- That the reply of `gaps` has every batch, takes little memory however many gaps there are, and stays at one moment while frames arrive.
- That everything can still be read once frames have filled the server's memory, even with every other number missing (slow/full_memory.py, which is run by hand).
- The events and the page, in a simulated browser. What the cut's form keeps, follows and saves is compared with a plain model, over generated steps (src/form_model.tests).
- The built program, against Python's own floats, calendar and median, with the largest frame, one that's a byte larger, a cut with 1,000 ranges and a reach of 100, both kinds of window, and a kill (test/shoot.py).
