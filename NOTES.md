# Notes

## What must always hold
1. Whatever frames were accepted, I can read all their gaps, as they stood at one moment. They're exactly the numbers missing between my lowest and highest frame, in order and merged into ranges.
2. A frame's median comes only from its own unbroken run, and in the render list only from that run's listed frames. Nothing across a gap affects it, whichever kind of window it has.
3. A frame whose exposure equals its median gets no correction, in the table or in the render list.
4. A second upload of a sequence number is refused, and my first frame is kept.
5. Once I'm told that a frame is stored or a cut is saved, it's there just as I sent it, even after a crash. An upload that fails leaves no part of a frame, and a cut that's refused changes nothing.
6. A frame that's sent with a SHA-256 is stored only if its bytes match it.
7. A refusal for lack of room leaves my frames, my gaps and my table as they were, and I can still read them.
8. The render list has exactly the frames that my cut chooses, once each, in order, numbered without holes. With the default cut, it has the deflicker table's frames and values.
9. The cut never changes my stored frames, my gaps or my deflicker table.
10. A listed frame's window is that frame and up to `reach` listed frames on each side. With `full_windows` true, one side makes up for the other, so the window is short only when its run has no further listed frame to take. It never has more than twice `reach` plus one frames.
11. The CSV is the whole list as it stood at one moment, and a frame has the same median and correction there as on whichever page I read it.
12. My project's open page catches up with every frame that arrives and every cut that's saved, without wiping what I'm typing.
13. Saving from a page that has caught up changes only the fields where I chose something different from the saved cut, and gives them just what I chose.

## Other rules
Frames:
- Nothing can be deleted.
- Frames may arrive in any order. Sequence numbers alone decide their order, the gaps and the runs. Capture times needn't rise, since a reboot can reset a camera's clock.
- A repeat is refused even if its bytes are the same, and an upload's `idempotency-key` header is ignored. So an uploader that retries after a lost reply may get 409 for its own frame, and can download the frame to compare.
- An upload that's malformed or cut off doesn't use up its number. One that arrived whole is still saved if its connection then breaks, so its frame may be missing for a moment and then appear.
- Every `sha-256` entry of a `content-digest` has to match, on however many lines it's sent. Its name may be in capitals, its base64 may lack padding, and its parameters are ignored. Every comma begins a new entry, even inside quotes. A digest in a trailer is ignored.
- A power failure during an upload can leave that upload's file in DATA/blobs for good. No route shows it and its number stays free, so it only wastes disk space.

Replies:
- A frame that's too large gets 413, and so does a cut of over 1 MiB. A full project gets 507 `too_many_files` for its count of frames, or 403 `over_quota` for its bytes, but a repeat still gets 409. One project too many gets 409 `conflict`.
- A full disk gets 507, and so does full memory. With full memory, a page of entries that takes more than about 1% of it may get 503, and then needs a lower `limit`.
- Each page of the table or the render list is worked out from the frames and the cut that are stored when it's read. So between one page and the next, a late frame can change its neighbors' entries, and a late frame or a new cut can move positions.
- A cut comes back as it was sent: its weekdays and ranges aren't sorted or merged, and a repeat among them is allowed.
- A long reply from `gaps` is sent as it's worked out, with no `content-length`. If the server stops meanwhile it's cut off, and isn't valid JSON.
- The API's numbers aren't rounded. The CSV's lines end in LF, and a tiny number has an exponent, as in `5.960464477539063e-8`.

The page:
- The list of projects is read when it opens or its tab comes back, and after each Add, even one that fails. A read that fails is tried again each second. Its counts don't follow frames as they arrive.
- A project's page reads again at most once a second, or at once after it saves a cut, and rests while its tab is hidden. It shows the table newest first, 50 frames at a time and to three decimal places, and the last 100 gaps until it's asked for more.
- If the page can read the table but not the gaps, it says so, keeps trying, and still shows the cut and the table. It hides the gaps and the counts that it had, since they may no longer be true. If it can't read the table, it leaves everything as it was, under a warning.
- In the cut's form, the value of "Skip frames" is its ranges in their order, since that's what is saved. So `9, 7` differs from `7, 9`, and `1, 2` from `1-2`.
- Save sends the whole cut, and the form then shows it as it was saved. Weekdays that I changed go in the week's order.
