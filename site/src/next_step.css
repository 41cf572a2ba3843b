.banner { display: flex; flex-wrap: wrap; align-items: center; gap: 0.25rem 0.6rem; padding: 0.7rem 1rem; border-radius: var(--radius); background: color-mix(in oklab, var(--primary) 9%, var(--card)); color: var(--primary-text) }
.banner p { flex: 1 1 14rem; margin: 0; max-width: none; color: var(--foreground) }
