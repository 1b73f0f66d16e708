:root {
  color-scheme: light dark;
  --paper: light-dark(#fbfaf7, #191b1f);
  --ink: light-dark(#23262b, #e8e6e1);
  --quiet: light-dark(#63676f, #a0a4ab);
  --line: light-dark(#dedad1, #363a41);
  --accent: light-dark(#1d5fa8, #86b9f2);
  --warning: light-dark(#a4410e, #f2a777);
}

body {
  margin: 0;
  background: var(--paper);
  color: var(--ink);
  font: 16px/1.5 system-ui, sans-serif;
}

main { max-width: 56rem; margin: 0 auto; padding: 1.5rem 1rem 4rem; }
h1 { overflow-wrap: anywhere; }
a { color: var(--accent); }
input, textarea, button { font: inherit; padding: 0.3rem 0.7rem; }
form { display: flex; flex-wrap: wrap; align-items: center; gap: 0.5rem; margin: 1rem 0; }
label input { margin-left: 0.5rem; }

.quiet { color: var(--quiet); }
.problem, .field-error, .form-error { color: var(--warning); }

.projects { padding: 0; list-style: none; }

.projects li {
  display: flex;
  justify-content: space-between;
  gap: 1rem;
  padding: 0.6rem 0;
  border-bottom: 1px solid var(--line);
}

.summary { font-size: 1.2rem; }

.cut { display: grid; grid-template-columns: repeat(3, 1fr); align-items: start; gap: 0.75rem 1rem; }
.cut .wide, .cut .form-error { grid-column: 1 / -1; }
.cut div :is(input, textarea) { display: block; box-sizing: border-box; width: 100%; margin: 0; }
.cut fieldset { margin: 0; padding: 0; border: 0; }
.cut legend { padding: 0; }
.cut fieldset label { display: inline-block; margin-right: 1rem; text-transform: capitalize; }
.cut input[type="checkbox"] { display: inline-block; width: auto; margin: 0 0.3rem 0 0; }
.cut p { align-self: center; margin: 0; font-size: 0.875rem; }
.cut .field-error { display: block; }

@media (max-width: 40rem) {
  .cut { grid-template-columns: 1fr; }
}

.gaps { display: flex; flex-wrap: wrap; gap: 0.5rem; padding: 0; list-style: none; }
.gaps li { padding: 0.2rem 0.7rem; border: 1px solid var(--warning); border-radius: 1rem; }

.scrolls { overflow-x: auto; }
table { width: 100%; border-collapse: collapse; font-variant-numeric: tabular-nums; }
th, td { padding: 0.3rem 0.7rem; text-align: right; white-space: nowrap; }
tr { border-bottom: 1px solid var(--line); }

/* The table is newest first, so a gap is below the frame that starts a run. */
tr.starts-run:not(:last-child) { border-bottom: 3px dashed var(--warning); }

.pager { display: flex; gap: 1.5rem; margin-top: 1rem; }
