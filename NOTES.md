# Notes

## Open questions
None.

## What must always hold
1. The gaps that I'm shown are exactly the numbers missing between my lowest and highest frame, in order and merged into ranges.
2. A frame's median comes only from its own unbroken run. Nothing across a gap affects it.
3. A frame whose exposure equals its median gets no correction.
4. A second upload of a sequence number is refused, and my first frame is kept.
5. Once I'm told that a frame is stored, it's there byte for byte, even after a crash. An upload that fails leaves no part of a frame.
6. My project's open page catches up with every frame that arrives and every cut that's saved, without wiping what I'm typing.
7. A refusal for lack of room leaves my frames, my gaps and my table as they were, and I can still read them.
8. The render list has exactly the frames that my cut chooses, once each, in order, numbered without holes.
9. A listed frame's median comes only from listed frames in its own unbroken run, and a frame that equals it gets no correction.
10. With the default cut, the list has the deflicker table's frames and values.
11. The cut never changes my stored frames, my gaps or my deflicker table.
12. Once I'm told that a cut is saved, it survives a crash. A cut that's refused changes nothing.
13. The CSV is the whole list as it stood at one moment.
14. With `full_windows` true, a window is short only when its unbroken run has no further listed frame to take, and it never has more than twice `reach` plus one frames.
15. With `full_windows` false, a window is its frame and up to `reach` listed frames on each side, stopping at a gap.
16. A frame has the same median and correction on whichever page I read it, and in the CSV.
17. Saving from a page that has caught up changes only the fields where I chose something different from the saved cut, and gives them just what I chose.
18. A frame that's sent with a SHA-256 is stored only if its bytes match it.
19. Whatever frames were accepted, I can read all their gaps, as they stood at one moment.

## Other rules
- Nothing can be deleted.
- Sequence numbers alone decide the order, the gaps and the runs. Capture times needn't rise, since a reboot can reset a camera's clock.
- Frames may arrive in any order. The table is always worked out from the frames stored now, so a new frame can change the entries of up to three frames on each side. A reader who pages through the table during uploads sees each page as it was when it was read.
- A repeat is refused even if its bytes are the same, and an upload's `idempotency-key` header is ignored. So an uploader that retries after a lost reply may get 409 for its own frame, and can download the frame to compare.
- An upload that's malformed or cut off doesn't use up its number. One that arrived whole is still saved if its connection then breaks, so its frame may be missing for a moment and then appear.
- Every `sha-256` entry of a `content-digest` has to match, on however many lines it's sent. Its name may be in capitals, its base64 may lack padding, and its parameters are ignored. Every comma begins a new entry, even inside quotes. A digest in a trailer is ignored.
- A power failure during an upload can leave that upload's file in DATA/blobs for good. No route shows it and its number stays free, so it only wastes disk space.
- A frame that's too large gets 413. A full project gets 507 `too_many_files` for its count of frames, or 403 `over_quota` for its bytes, but a repeat still gets 409. One project too many gets 409 `conflict`. A full disk gets 507 too, and so does full memory. Then the frames, the gaps and the table can still be read, though a page that takes more than about 1% of the memory may get 503, and then needs a lower `limit`.
- A cut comes back as it was sent: its weekdays and ranges aren't sorted or merged, and a repeat among them is allowed. Saving the very same cut again sends no `changed`. Of two cuts that are saved at once, the later replaces the earlier whole. A body of over 1 MiB gets 413.
- The render list is always worked out from the frames and the cut stored now, so a late frame or a new cut can move positions between one page and the next. Only the CSV is from one moment.
- A full window never crosses a gap (rules 2 and 9). One that a gap cuts short makes up the difference from its other side, just as at the ends of the video.
- A cut that was saved before there was a `full_windows` has it false.
- A long reply from `gaps` is sent as it's worked out, with no `content-length`. If the server stops meanwhile it's cut off, and isn't valid JSON.
- The CSV's lines end in LF, and a tiny number has an exponent, as in `5.960464477539063e-8`.
- The list of projects is read when it opens or its tab comes back, and after each Add, even one that fails. A read that fails is tried again each second. Its counts don't follow frames as they arrive.
- A project's page reads again at most once a second, or at once after it saves a cut, and rests while its tab is hidden. It shows the table newest first, 50 frames at a time and to three decimal places, and the last 100 gaps until it's asked for more. The API's numbers aren't rounded.
- If the page can read the table but not the gaps, it hides the gaps and the counts that it had, since they may no longer be true. If it can't read the table, it leaves everything as it was, under a warning.
- In the cut's form, the value of "Skip frames" is its ranges in their order, since that's what is saved. So `9, 7` differs from `7, 9`, and `1, 2` from `1-2`.
- Save sends the whole cut, and the form then shows it as it was saved. Weekdays that I changed go in the week's order.
