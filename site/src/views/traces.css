.traces { flex: 3 1 auto; --plot-height: 4rem }
.lane { display: flex; flex: 1 1 auto; flex-direction: column; gap: 0.2rem }
.caption {
  display: flex; flex-wrap: wrap; gap: 0 0.8rem; margin-left: var(--axis-width); font-size: 0.78rem;
}
i {
  display: inline-block; width: 0.9rem; height: 3px; margin-right: 0.3rem; border-radius: 2px;
  background: var(--tone); vertical-align: middle;
}
.readout { margin-left: auto }
strong { color: var(--tone) }
.trace { fill: none; stroke: var(--tone); stroke-linecap: round; stroke-linejoin: round }
.trace.group { stroke-width: 2.2; opacity: 0.85 }
.trace.meter { stroke-width: 1.1 }
.empty { flex: 1 1 auto; min-height: 11.5rem; margin: 0 }
