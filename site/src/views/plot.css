.plot { display: flex; flex: 1 1 auto; min-height: var(--plot-height) }
.values, .times { color: var(--quiet); font-size: 0.68rem; line-height: 1; white-space: nowrap }
.values {
  display: flex; flex: none; flex-direction: column; justify-content: space-between;
  width: var(--axis-width); padding-right: 0.35rem; text-align: right;
}
.area { position: relative; flex: 1; border-radius: 4px; background: var(--ground) }
svg { position: absolute; width: 100%; height: 100%; cursor: crosshair }
svg :global(path) { vector-effect: non-scaling-stroke }
.grid { stroke: var(--rule) }
.playhead { position: absolute; inset-block: 0; width: 1px; background: light-dark(#000000b0, #ffffffb0); pointer-events: none }

.times { position: relative; flex: none; height: 0.8rem; margin-left: var(--axis-width); overflow: hidden }
.times span { position: absolute; padding-left: 2px }
