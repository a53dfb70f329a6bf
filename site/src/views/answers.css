.answers { width: min(34rem, 100% - 2rem) }
h2 { outline: none }
ul { display: grid; gap: 0.55rem; margin: 0; padding: 0; list-style: none }
li { display: flex; gap: 0.6rem; margin: 0; line-height: 1.35 }
li > :global(svg) { flex: none; margin-top: 0.15rem; color: var(--overload) }
li.crew > :global(svg) { color: var(--meter) }
li.right > :global(svg) { color: var(--to) }
small { display: block; color: var(--quiet) }
