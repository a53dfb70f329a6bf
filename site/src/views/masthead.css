header { display: flex; flex-wrap: wrap; align-items: center; gap: 0.75rem 1rem }
hgroup { margin-right: auto }
h1 { font-size: 1.35rem; letter-spacing: -0.02em; line-height: 1.25 }
hgroup p { margin: 0; color: var(--quiet); font-size: 0.85rem }

dl { display: flex; flex-wrap: wrap; gap: 0.5rem clamp(0.7rem, 3vw, 1.5rem); margin: 0 }
dt { color: var(--quiet); font-size: 0.72rem; font-weight: 400 }
dd { margin: 0; color: var(--tone, inherit); font-size: 1.05rem; font-weight: 650 }
.buttons { display: flex; flex-wrap: wrap; gap: 0.25rem }
