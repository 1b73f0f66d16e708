# Reviews

## 7 January 2027, second review, at 450697c

This looked where the review below didn't. It found one more small bug in the cut's form, and no wrong answer or lost frame in the server. The code hasn't changed, so that review's bug is still open.

### The bug: "Skip frames" can stop following the saved cut, and then erases someone's range
- **Input:** open a project, and type `7,120-180` in "Skip frames", with no space. Elsewhere, save a cut with those two ranges. A few seconds later, save one there that also skips 300 to 310. Back on the page, change the reach to 5, and press "Save the cut".
- **The right answer:** the field shows `7, 120-180, 300-310`, and the save keeps all three. NOTES.md says that a field keeps what I typed "until a cut with that same value is saved elsewhere", and then follows (also rule 6). That's just what happens if I type `7, 120-180`, with the space.
- **What it did:** the field stayed at `7,120-180`. The form said "Saved.", and 300 to 310 was gone from the cut, with no warning. It's the same with an en dash, as in a gap that's copied from the page, and when the first save is my own and its reply is lost. This was in the simulated browser, against the real server.

### For the owner to decide
Each of these was seen.
- **With full memory, a project that has very many gaps can't show them.** NOTES.md allows 503 for a large reply, but the gaps have no pages to fall back on, and rule 7 says that I can still read them. With `STET_MEMORY=128M` filled by 197,000 frames, `gaps` kept giving 503 when one number in four was missing, until a restart. With every other number missing, a restart didn't help. One in ten was fine. A page that opens while the gaps can't be read shows no table and no cut either, though their routes work.
- **A save that's held up can undo my own later one.** I saved reach 9, and the request was delayed for 50 s. After 25 s the page said that it may not have been saved, so I saved reach 5 and got "Saved.". Then the cut went back to 9, still under "Saved.". A program can't guard against that either, since a PUT ignores `if-match`.
- **A field that I change and then change back no longer follows.** I typed 9 and then the original 3 for the reach. Someone else saved 7, and my save of another field put 3 back.
- **An upload's checksum is ignored.** A frame with one changed bit, sent with the `content-digest` of the right bytes, got 201. The right frame then got 409. Only the reply's `sha256` shows it, and by then the number is taken.

### What was tried
- **Upgrades,** with data from real builds of 5c62350 (before cuts) and 0a16925 (before full windows), including 50 kills early in the new build's start. The cuts, gaps, table and CSV stayed the same. The old builds refuse the upgraded data, and leave it whole.
- **A full project of 1,000,000 frames with 500,000 gaps,** while another took uploads. Up to 90 readers made the page's requests at once, and none was refused, though the slowest round took 20 s. Cuts that list almost nothing, or have 170,000 weekdays, take 0.2 s. A CSV that's cut off by a stop or a kill is an error in curl, over HTTP/1.0 too.
- **Running short:** a full disk and a failing one in simulation, 300 uploads at once with 256 file descriptors, and three 250 MiB uploads at once in 128 MiB of memory. Every frame that was acknowledged in the rush of 300 came back after a kill.
- **Storing:** the same bytes in two projects, and starting with an older store, or none, beside newer frames' files. No file was removed, and the frames that the older store lacked could be sent again.
- **Uploaders:** refusals of large and slow bodies, which all reached the sender, and ten kinds of header, such as `expect` and `content-encoding`. Also a cut's `idempotency-key`, and empty bodies.
- **The page,** in the simulated browser: five languages in a distant time zone, odd addresses, Back, blank fields, late requests and a full disk.

There's still no Chromium, so a real browser wasn't tried, nor was a line break in "Skip frames". Nor were a real full disk or a real power failure.

## 7 January 2027, at fa3ff1b

One small bug, in the cut's form. No wrong gap, median or correction, and no lost frame.

### The bug: a cut that's saved elsewhere wipes the weekdays that I'm choosing
- **Input:** open a project that has the default cut. Untick Sat and Sun, which leaves Monday to Friday, and don't save. Elsewhere, PUT the cut `{"weekdays": ["mon", "sat", "sun"]}`. Wait a few seconds, and press "Save the cut".
- **The right answer:** the form still shows Monday to Friday, and saves those. `weekdays` is one of the cut's fields, and NOTES.md says that "a field that I've changed keeps what I typed until I save" (also rule 6).
- **What it did:** Tuesday to Friday were unticked, with no warning. The form said "Saved.", and the cut had `"weekdays": ["mon"]`, which neither person chose. If the other cut has `["sat", "sun"]`, all seven boxes end up empty. This was in the simulated browser, against the real server.

### For the owner to decide
Each of these was seen. These are already in README.md, NOTES.md or a comment, and you have accepted the first three before:
- Anyone who can reach the service can replace a cut, or take a number for good. One stray frame numbered 4294967295 leaves over four billion frames "missing" for ever.
- A camera that counts again fills an old gap: with frames 1, 2, 4 and 5 stored, its new frame 3 gets 201, and the gap is gone.
- The first 500 bytes of a frame, sent with `content-range`, get 201. The whole frame then gets 409.
- A page whose events have stalled can undo someone else's cut. Ten seconds after a range to skip was saved elsewhere, the page had no warning, and saving a new reach erased the range.
- A late frame moves positions between pages of `render`, and nothing in the reply says so. When frame 0 arrived after the first page, a reader got 1, 2, 3, 3, 4, 5, 6. The CSV is safe.

These aren't written down anywhere:
- A frame whose file is damaged or lost on disk can't be sent again. Its download gets 503, its upload gets 409, and the gaps show nothing missing.
- Typing `1,001-1,050` in "Skip frames" saves frames 1, 1 and 50 as the ones to skip, though "Every" takes `1,440` as one number. The form does then show `1, 1, 50`.
- All callers and projects share 100 event streams. Further ones get 429, and a further page says "Reconnecting" and doesn't follow new frames.

### What was tried
- **The render list and the CSV,** against a separate model in Python: 300 random cuts over 12 shoots, with both kinds of window, gaps, clock resets, any finite exposure, the ends of the numbers and dates, and pages of several sizes. All 158,431 entries matched.
- **A full project of 1,000,000 frames.** It restarts in 3 s. With full windows and reach 100, a page of 10,000 takes 0.2 s and the CSV 2 s, and 2,000 sampled rows matched. Forty downloads at once, beside uploads, all came whole. One that was paused while a cut was saved stayed at its moment. slow/full_memory.py passes.
- **Storing:** 32 uploads racing for one number, a frame inside a frame, uploads at 2 KB a second, six kills and stops during uploads, a second server on the same data, data behind a link, and files that were cut short, changed or removed.
- **Requests:** about 70 odd cuts, queries and addresses, and writes from another site.
- **The page,** in the simulated browser: two tabs, two projects, saving twice, saving in an outage, late replies, stalled events, paging with unsaved changes, and odd text in the fields.

There was no Chromium, so the page's layout and a real browser's date and time fields weren't tried. Nor were a full disk or a real power failure.
