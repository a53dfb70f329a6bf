.fits { flex: 1 1 auto }
.chart { position: relative; flex: 1; min-height: 10.5rem; margin-left: 2.3rem }

.columns-behind { position: absolute; inset: 0; display: flex; gap: 2px }
.columns-behind span {
  display: flex; flex: 1 1 0; align-items: end; justify-content: center; min-width: 0; border-radius: 4px;
  background: var(--ground); color: var(--quiet); font-size: 0.68rem;
}
.columns-behind :is(.recorded, .rival) {
  background: color-mix(in srgb, var(--tone) 14%, var(--ground)); color: var(--tone); font-weight: 700;
}

.field { position: absolute; inset: 0.5rem 0 1.6rem }
.level { position: absolute; inset-inline: 0; border-top: 1px solid var(--rule) }
.level.good { border-top: 1px dashed #6677a0 }
.level.shelf { border: none }
.level span {
  position: absolute; right: 100%; padding-right: 0.35rem; translate: 0 -50%;
  color: var(--quiet); font-size: 0.68rem; white-space: nowrap;
}

.dot, .stem { position: absolute; transition: left 0.6s, top 0.25s, bottom 0.25s }

/* The border isn't painted. It keeps an outline clear of the dot. */
.dot {
  width: 12px; height: 12px; min-height: 0; padding: 0; border: 3px solid transparent; border-radius: 50%;
  background: var(--dot, #7f8fb8) padding-box; translate: -50% -50%; cursor: pointer;
}
.dot:not([data-standing="fits"]) { z-index: 1; width: 16px; height: 16px; --dot: var(--doubt) }
.dot[data-standing="suggested"] { --dot: var(--to) }
.dot:is([data-standing="settled"], [data-standing="confirmed"]) { --dot: var(--done) }
.dot:hover { outline: 1.5px solid light-dark(#00000080, #ffffff80) }

/* This comes last, so that the chosen dot keeps its look whatever its finding, and under the pointer. */
.dot.chosen { z-index: 2; width: 16px; height: 16px; outline: 1.5px solid var(--ink); --dot: var(--meter) }

/*
The field hears a pointer as far from its dots as they reach, even past its own edge. It has a pixel to
spare, so that aim.nearest decides at the very limit. Only the nearest dot can be hovered, from that far too,
which gives it the tooltip.
*/
.field::before, .hovered::before { content: ""; position: absolute; inset: calc(-1px - var(--reach)) }
.field:hover .dot:not(.hovered) { pointer-events: none }

/* That tooltip lies over other dots, so the pointer goes through it. */
:global(main):has(.dot[aria-describedby]) :global(.floating-panel) { pointer-events: none }

.stem { width: 1px; background: var(--to); translate: -50% 0; pointer-events: none }
.stem::before {
  content: ""; position: absolute; left: 50%; translate: -50% 0;
  border: solid transparent; border-width: 0 4px 7px; border-bottom-color: var(--to);
}
