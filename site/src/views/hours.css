.panel > header > #hours { color: inherit }
.panel > header > #hours.short { color: var(--overload) }

/* The margins line the strip up with the inner edges of the slider's thumbs. */
.strip { position: relative; height: 3.2rem; margin: 0 16px; background: light-dark(#dbe3f5, #1c2944); user-select: none }
svg { display: block; width: 100%; height: 100%; cursor: col-resize; touch-action: pan-y }
.swing { fill: none; stroke: light-dark(#26304a, #cfd8ee); stroke-width: 1.2; vector-effect: non-scaling-stroke }
.left-out { fill: var(--ground); opacity: 0.8 }
.day {
  position: absolute; inset-block: 0; display: flex; align-items: end; padding-left: 0.25rem;
  border-left: 1px solid light-dark(#00000020, #ffffff20); color: var(--quiet); font-size: 0.68rem; pointer-events: none;
}
.hint { margin: 0; color: var(--quiet); font-size: 0.75rem }
