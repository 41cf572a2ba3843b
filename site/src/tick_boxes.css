.ticks { flex: 3 1 34rem; display: grid; grid-template-columns: repeat(auto-fill, minmax(7.25rem, 1fr)); gap: 0.375rem }
.ticks > a, .wordless { grid-column: 1 / -1 }
.tick { display: flex; align-items: center; gap: 0.45rem; padding: 0.4rem 0.55rem; border: 1px solid var(--border); border-radius: var(--radius); font-size: 0.8125rem; font-weight: 500; color: var(--muted-foreground); opacity: 1 }
.tick > span:first-of-type { flex: 1; min-width: 0; overflow-wrap: anywhere }
.tick:has(:enabled):hover { border-color: var(--primary); cursor: pointer }
.tick input { flex: none; margin: 0; opacity: 1 }
.tick input:checked { border-color: #1a8047; background-color: #1a8047; color: white }
.made { border-color: transparent; background: var(--ready-wash); color: var(--ready) }
.wanted { border: 1px dashed color-mix(in oklab, var(--missing) 55%, transparent); background: var(--missing-wash); color: var(--missing) }
