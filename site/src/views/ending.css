#ending {
  display: flex; align-items: center; gap: 0.5rem; margin: 0; padding: 0.5rem 0.9rem;
  background: var(--panel); border: 1px solid var(--done); border-radius: 12px; break-inside: avoid;
}
strong, #ending > :global(svg) { flex: none; color: var(--done) }
