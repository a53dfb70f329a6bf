text { text-anchor: middle; font-weight: 700; pointer-events: none }

.canal { fill: light-dark(#cfe2f7, #10294a) }
.road { fill: light-dark(#e0e5f0, #1a2338); transition: fill 0.3s }
.road.brushed { fill: light-dark(#b9c8ee, #34477a) }
.reach {
  fill: light-dark(#00000006, #ffffff06); stroke: light-dark(black, #ffffff45); stroke-width: 0.6;
  stroke-dasharray: 0.1 2.5; stroke-linecap: round; transition: cx 0.3s, cy 0.3s;
}

.wire, .proposal { fill: none; stroke-linecap: round }
.wire { stroke: light-dark(#8b96b3, #46557a); stroke-width: 0.7; transition: d 0.6s, stroke 0.3s }
.wire.recorded, .wire.rival { stroke: var(--tone); stroke-width: 0.9 }
.wire.chosen { stroke-width: 2 }
.proposal { stroke: var(--to); stroke-width: 1.1; stroke-dasharray: 2 3 }

.home, .transformer { cursor: pointer }
.target { fill: transparent; stroke-width: 1.1 }
.home:hover .target { stroke: light-dark(#00000060, #ffffff60) }
.home .target.chosen { stroke: var(--ink) }
.walls { fill: var(--unlit); stroke: light-dark(#8b96b3, #4a5a80); stroke-width: 0.6; stroke-linejoin: round }
.unknown .walls { fill: var(--ground); stroke: var(--quiet); stroke-dasharray: 1.5 1.5 }
.lamp { fill: var(--meter); transition: opacity 0.3s; pointer-events: none }
.door { fill: var(--ground) }
.unknown .door { display: none }

.flag circle { fill: var(--doubt); stroke: var(--ground) }
.flag text { fill: var(--ground); font-size: 6.8px }
[data-standing="suggested"] .flag circle { fill: var(--to) }
:is([data-standing="settled"], [data-standing="confirmed"]) .flag circle { fill: var(--done) }

.transformer rect { fill: light-dark(#e0e5f0, #1a2338); stroke: #6677a0; stroke-width: 0.7; transition: fill 0.3s }
.transformer text { fill: light-dark(#26304a, #cfd8ee); font-size: 7.2px }
.transformer:hover rect { stroke: var(--ink) }
.transformer:is(.recorded, .rival) rect { fill: var(--tone); stroke: var(--tone) }
.transformer:is(.recorded, .rival) text { fill: var(--ground) }
.alarm { display: none; fill: var(--overload); fill-opacity: 0.4; stroke: var(--overload) }
.overloaded .alarm { display: inline }

.left-out, [data-standing="left_out"] { opacity: 0.3 }

@media (prefers-reduced-motion: no-preference) {
  .proposal { animation: flow 1.2s linear infinite }
  .overloaded .alarm { animation: throb 1s ease-in-out infinite alternate }
}

@keyframes flow { to { stroke-dashoffset: -5 } }
@keyframes throb { to { r: 17px; fill-opacity: 0.15 } }
