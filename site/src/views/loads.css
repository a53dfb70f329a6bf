.loads { flex: 3 1 auto; --plot-height: 4rem; --partial: light-dark(#858ea6, #505b76) }

/* The button stands beside two short lines, since a line of its own would squeeze the charts. */
@media (width > 600px) {
  .panel.loads > header { display: grid; grid-template-columns: auto 1fr auto; row-gap: 0 }
  .legend { grid-area: 2 / 1 / auto / 3 }
  button { grid-area: 1 / 3 / 3 }
}

.pair, figure { display: flex; flex: 1 1 auto; flex-direction: column; gap: 0.2rem; margin: 0 }
figcaption {
  display: flex; flex-wrap: wrap; align-items: baseline; gap: 0 0.7rem; margin: 0 0 0 var(--axis-width);
  color: var(--quiet); font-size: 0.78rem; white-space: nowrap;
}
strong { color: var(--tone); font-size: 1rem }
.strain { margin-left: auto }
.strain.overload {
  padding: 0 0.5rem; border-radius: 1rem; background: var(--overload); color: light-dark(white, #1b0604); font-weight: 700;
}
.rated i {
  display: inline-block; width: 0.9rem; margin-right: 0.3rem;
  border-top: 1px dashed var(--overload); vertical-align: middle;
}

path { transition: d 0.7s ease-in-out, fill 0.7s }
path.partial { fill: var(--partial) }
.measured { fill: color-mix(in srgb, var(--tone) 75%, var(--ground)) }
.excess { fill: var(--overload) }
path.earlier { fill: none; stroke: var(--ink); stroke-width: 0.9; stroke-linejoin: round }
.rating { stroke: var(--overload); stroke-dasharray: 4 3 }
.key.partial { background: var(--partial) }
.key.earlier { height: 1px; background: var(--ink) }
