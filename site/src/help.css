.rules { display: grid; gap: 0.6rem; padding: 0; list-style: none; font-size: 0.92rem }
li { display: flex; gap: 0.75rem; margin: 0 }
li :global(svg) { flex: none; width: 1.4rem; height: 1.4rem; color: var(--primary-text) }
p { margin: 0 }
