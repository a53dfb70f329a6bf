@import "stet/look";

@palette { color: #2dd4bf; gray: cool }

/*
The page is a town at night. Each of these colors means one thing, in every drawing. Paper is light,
so every color on the page needs both sides: light-dark(on paper, on a screen).
*/
:root {
  --meter: light-dark(#a05500, #ffcf70);
  --unlit: light-dark(#d5dbea, #2a3654);
  --from: light-dark(#6340d0, #b19cff);
  --to: light-dark(#00695d, #3ddbc4);
  --overload: light-dark(#c02718, #ff6b5e);
  --doubt: light-dark(#26304a, #e8edf9);
  --done: light-dark(#0b57b8, #74b4ff);
  --ink: light-dark(black, white);
  --ground: light-dark(#f3f5fa, #0a101d);
  --quiet: light-dark(#485470, #97a4c3);
  --panel: light-dark(white, #121a2b);
  --rule: light-dark(#d9dfec, #243049);
  --axis-width: 2.9rem;
  --font-size: 0.9375rem;
}

/* The look's dialogs, tables and buttons take the same navy as the drawings. Only paper is light. */
:root, main.dark {
  --background: var(--panel);
  --card: var(--panel);
  --popover: light-dark(white, #18223a);
  --secondary: var(--rule);
  --muted: light-dark(#f6f8fc, #1c2740);
  --accent: light-dark(#f6f8fc, #222e48);
  --border: var(--rule);
  --muted-foreground: var(--quiet);
}

html, body { background: light-dark(white, #0a0f1a); font-variant-numeric: tabular-nums; print-color-adjust: exact }
main { display: grid; gap: 0.75rem; max-width: 1680px; margin: 0 auto; padding: 0.9rem 1.1rem 2rem; background: none }
main > * { min-width: 0 }

.meter { --tone: var(--meter) }
.suggested { --tone: var(--to) }
.overload { --tone: var(--overload) }

/* A move makes the two transformers trade roles, and each takes its color along. */
.recorded, .traded .rival { --tone: var(--from) }
.rival, .traded .recorded { --tone: var(--to) }

.workbench { display: grid; grid-template-columns: 11fr 10fr; gap: 0.75rem }
.side { display: flex; flex-direction: column; gap: 0.75rem; min-width: 0 }

.panel {
  display: flex; flex-direction: column; gap: 0.5rem; padding: 0.7rem 0.9rem;
  background: var(--panel); border: 1px solid var(--rule); border-radius: 12px;
}
.panel > header { display: flex; flex-wrap: wrap; align-items: center; gap: 0.25rem 0.75rem }
.panel > header h2 { margin: 0; font-size: 0.95rem }
.panel > header > p { flex: 1 1 12rem; margin: 0; color: var(--quiet); font-size: 0.8rem }

.legend {
  display: flex; flex-wrap: wrap; gap: 0.2rem 0.9rem; margin: 0; padding: 0;
  color: var(--quiet); font-size: 0.75rem; list-style: none;
}
.legend li { display: flex; align-items: center; gap: 0.35rem; margin: 0 }
.key {
  display: inline-block; flex: none; width: 0.8rem; height: 0.8rem; border-radius: 3px;
  color: var(--ground); font-size: 0.65rem; font-style: normal; font-weight: 700; line-height: 0.8rem;
  text-align: center;
}
.key.flagged { background: var(--to); border-radius: 50% }
.key.doubtful { background: var(--doubt); border-radius: 50% }
.key.done { background: var(--done); border-radius: 50% }

.standing {
  padding: 0.1rem 0.55rem; border-radius: 1rem; background: var(--rule);
  font-size: 0.78rem; font-weight: 600; white-space: nowrap;
}
.standing[data-standing="suggested"] { background: color-mix(in srgb, var(--to) 15%, transparent); color: var(--to) }
.standing:is([data-standing="settled"], [data-standing="confirmed"]) { color: var(--done) }
.standing:is([data-standing="fits"], [data-standing="left_out"]) { color: var(--quiet) }

/* The chosen meter's side fits the window, so that a move and its loads are seen together. */
@media (min-width: 1041px) {
  .case { position: sticky; top: 0.75rem; align-self: start; min-height: min(100%, 100dvh - 5.4rem) }
}

@media (1041px <= width < 1330px) {
  :root { font-size: 85% }
}

@media (max-width: 1040px) {
  .workbench { grid-template-columns: minmax(0, 1fr) }
  .side { display: contents }
  .panel.fits { order: 1 }
  .panel.traces, .panel.loads { --plot-height: 6rem }
}

@media (max-width: 600px) {
  main { padding-inline: 0.5rem }
  .panel { padding-inline: 0.6rem }
}

/* A printout is made at once, and would catch a fade still in the screen's colors. */
@media print, (prefers-reduced-motion: reduce) {
  * { transition: none !important }
}

@media print {
  button:disabled { opacity: 1; color: var(--quiet) }

  /* What's carried over to the next sheet would be covered by the panel after it. */
  .workbench .panel { break-inside: avoid }

  /* At full size, a table's last column runs off an upright sheet. */
  table, table button { font-size: 0.72rem }
  th, td { padding-inline: 0.35rem !important }
}
