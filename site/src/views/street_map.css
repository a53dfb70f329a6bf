.scroller { overflow-x: auto; border-radius: 8px }
.map { position: relative; background: var(--ground); user-select: none }
#map { display: block; width: 100%; cursor: crosshair; touch-action: pan-y pinch-zoom }
.box { fill: light-dark(#00000014, #ffffff14); stroke: var(--ink); stroke-width: 0.6; pointer-events: none }

.sign {
  position: absolute; translate: -50% -50%; width: auto; padding: 0.15rem 0.6rem; background: none;
  color: var(--quiet); font-size: 0.68rem; font-weight: 600; letter-spacing: 0.1em;
  text-transform: uppercase; white-space: nowrap; cursor: pointer;
}
.sign:hover, .sign[aria-pressed="true"] { color: var(--ink) }

.glow { background: linear-gradient(90deg, var(--unlit), var(--meter)); width: 1.6rem }
.dashed { border: 1px dashed var(--quiet) }
.ring { border: 1px dotted var(--quiet); border-radius: 50% }
.replay { min-width: 5.5rem }

/* On a phone the map scrolls sideways, so that the homes stay large enough to tap. */
@media (max-width: 600px) {
  .map { min-width: 600px }
  #map { touch-action: auto }
}
