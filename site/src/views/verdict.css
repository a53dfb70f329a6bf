.panel > header #address { color: var(--meter); font-size: 1.25rem; outline: none }
.buttons { display: flex; gap: 0.4rem; margin-left: auto }
#accept { min-width: 10.5rem }
#verdict { margin: 0; font-size: 0.9rem }

.tests {
  display: grid; grid-template-columns: repeat(3, 1fr); gap: 0.4rem;
  margin: 0; padding: 0; list-style: none;
}
li {
  display: grid; grid-template-columns: auto 1fr; column-gap: 0.4rem; margin: 0;
  padding: 0.4rem 0.6rem; border-radius: 8px; background: var(--ground); line-height: 1.3;
}
.mark { grid-row: span 3; color: var(--overload) }
.passed .mark { color: var(--to) }
.name { font-size: 0.8rem }
li strong { font-size: 1.05rem }
small { color: var(--quiet); font-size: 0.72rem }

.crew { display: flex; align-items: center; gap: 0.6rem }
#visits { color: var(--quiet); font-size: 0.8rem }

.overload { color: var(--overload) }

@media (max-width: 600px) {
  .buttons, #accept { flex: 1 1 100% }
  .tests { grid-template-columns: 1fr }
  li { grid-template-columns: auto 1fr auto }
  li strong { grid-area: 1 / 3 / 3; align-self: center }
}
