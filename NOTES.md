# Notes

## Open questions
- **Who may upload?** SPEC.md has no accounts, so there are none, and the service listens on the loopback address unless told otherwise. Anyone who can reach it can read every frame, and can take a sequence number for good. A camera on the open internet needs a VPN or a proxy that checks who's calling.
- **What does the exposure value measure?** It's taken to be in stops, with more meaning brighter. So a correction is a difference (median minus exposure), and not a ratio.
- **How wide is the moving median?** It's taken to be seven frames: the frame, and up to three on each side.
- **What if a camera starts counting again after a reboot?** Frames that repeat stored numbers are refused, as SPEC.md says. But any whose numbers fall in an old gap are accepted, which closes that gap for good with pictures from another day, and medians then run across it. So such a camera needs a new project. The alternative is to refuse a frame whose capture time is out of order with its neighbors', which would also refuse good frames after a camera's clock is reset.
- **What if a frame was cut short before it was sent,** as by a full card? The header has no length or checksum, so the part is stored as if it were whole, and the whole frame then gets 409. The same goes for the first piece of an upload that's split by `content-range`. A length in the header would catch both, but would change the format for every uploader.
- **Should anything be deletable?** SPEC.md doesn't say so, and nothing is.
- **Does an uploader need clearer refusals?** A full project's 507 has just its code as its message, and one project too many has the general code `conflict`. Both come from the libraries, and are left as they are.
- **Does a stray file after a power failure matter?** If the power fails during an upload, and the disk has reordered changes to folders or has just failed to sync, `server/attachments` can leave that upload's file in DATA/blobs for good. No route shows it and its number stays free, so it's taken to be just wasted disk space. Removing it would mean deleting from the library's folder behind its back.

## What must always hold
1. The gaps that I'm shown are exactly the numbers missing between my lowest and highest frame, in order and merged into ranges.
2. A frame's median comes only from its own unbroken run. Nothing across a gap affects it.
3. A frame whose exposure equals its median gets no correction.
4. A second upload of a sequence number is refused, and my first frame is kept.
5. Once I'm told that a frame is stored, it's there byte for byte, even after a crash. An upload that fails leaves no part of a frame.
6. My project's open page catches up with every frame that arrives.
7. A refusal for lack of room leaves my frames, my gaps and my table as they were, and I can still read them.

## Other rules
- Sequence numbers alone decide the order, the gaps and the runs. Capture times are shown, but needn't rise, since a reboot can reset a camera's clock.
- Frames may arrive in any order. The table is always worked out from the frames stored now, so a new frame can change the entries of up to three frames on each side. A reader who pages through the table during uploads sees each page as it was when it was read.
- A repeat is refused even if its bytes are the same, and an upload's `idempotency-key` header is ignored. So an uploader that retries after a lost reply may get 409 for its own frame, and can download the frame to compare.
- An upload that's malformed or cut off doesn't use up its number. One that arrived whole is still saved if its connection then breaks, so its frame may be missing for a moment and then appear.
- A frame that's too large gets 413. A full project gets 507 `too_many_files` for its count of frames, or 403 `over_quota` for its bytes, but a repeat still gets 409. One project too many gets 409 `conflict`. A full disk gets 507 too, and so does full memory. Then the frames, the gaps and the table can still be read, though a reply of more than about 1% of the memory, such as a very long page, may get 503.
- The list of projects is read when it opens or its tab comes back, and after each Add, even one that fails. A read that fails is tried again each second. Its counts don't follow frames as they arrive.
- A project's page reads again at most once a second, and rests while its tab is hidden. It shows the table newest first, 50 frames at a time and to three decimal places, and the last 100 gaps until it's asked for more. The API's numbers aren't rounded.
