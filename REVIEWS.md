# Reviews

## 7 January 2027, at fa3ff1b

One small bug, in the cut's form. No wrong gap, median or correction, and no lost frame.

### The bug: a cut that's saved elsewhere wipes the weekdays that I'm choosing
- **Input:** open a project that has the default cut. Untick Sat and Sun, which leaves Monday to Friday, and don't save. Elsewhere, PUT the cut `{"weekdays": ["mon", "sat", "sun"]}`. Wait a few seconds, and press "Save the cut".
- **The right answer:** the form still shows Monday to Friday, and saves those. `weekdays` is one of the cut's fields, and NOTES.md says that "a field that I've changed keeps what I typed until I save" (also rule 6).
- **What it did:** Tuesday to Friday were unticked, with no warning. The form said "Saved.", and the cut had `"weekdays": ["mon"]`, which neither person chose. If the other cut has `["sat", "sun"]`, all seven boxes end up empty. This was in the simulated browser, against the real server.

### For the owner to decide
Each of these was seen. These are already in README.md, NOTES.md or a comment, and you have accepted the first three before:
- Anyone who can reach the service can replace a cut, or take a number for good. One stray frame numbered 4294967295 leaves over four billion frames "missing" for ever.
- A camera that counts again fills an old gap: with frames 1, 2, 4 and 5 stored, its new frame 3 gets 201, and the gap is gone.
- The first 500 bytes of a frame, sent with `content-range`, get 201. The whole frame then gets 409.
- A page whose events have stalled can undo someone else's cut. Ten seconds after a range to skip was saved elsewhere, the page had no warning, and saving a new reach erased the range.
- A late frame moves positions between pages of `render`, and nothing in the reply says so. When frame 0 arrived after the first page, a reader got 1, 2, 3, 3, 4, 5, 6. The CSV is safe.

These aren't written down anywhere:
- A frame whose file is damaged or lost on disk can't be sent again. Its download gets 503, its upload gets 409, and the gaps show nothing missing.
- Typing `1,001-1,050` in "Skip frames" saves frames 1, 1 and 50 as the ones to skip, though "Every" takes `1,440` as one number. The form does then show `1, 1, 50`.
- All callers and projects share 100 event streams. Further ones get 429, and a further page says "Reconnecting" and doesn't follow new frames.

### What was tried
- **The render list and the CSV,** against a separate model in Python: 300 random cuts over 12 shoots, with both kinds of window, gaps, clock resets, any finite exposure, the ends of the numbers and dates, and pages of several sizes. All 158,431 entries matched.
- **A full project of 1,000,000 frames.** It restarts in 3 s. With full windows and reach 100, a page of 10,000 takes 0.2 s and the CSV 2 s, and 2,000 sampled rows matched. Forty downloads at once, beside uploads, all came whole. One that was paused while a cut was saved stayed at its moment. slow/full_memory.py passes.
- **Storing:** 32 uploads racing for one number, a frame inside a frame, uploads at 2 KB a second, six kills and stops during uploads, a second server on the same data, data behind a link, and files that were cut short, changed or removed.
- **Requests:** about 70 odd cuts, queries and addresses, and writes from another site.
- **The page,** in the simulated browser: two tabs, two projects, saving twice, saving in an outage, late replies, stalled events, paging with unsaved changes, and odd text in the fields.

There was no Chromium, so the page's layout and a real browser's date and time fields weren't tried. Nor were a full disk or a real power failure.
