.pickers { display: grid; grid-template-columns: repeat(auto-fit, minmax(14rem, 1fr)); gap: 1.5rem 1.25rem }
.picker { display: grid; gap: 0.6rem; align-content: start }
.picker h2 { display: flex; align-items: center; gap: 0.5rem; margin: 0; font-size: 1rem }
.offers { display: grid; gap: 0.375rem; max-height: 24rem; overflow-y: auto }
.offer { display: flex; align-items: center; gap: 0.6rem; padding: 0.5rem 0.7rem; border: 1px solid var(--border); border-radius: var(--radius); cursor: pointer; overflow-wrap: anywhere }
.offer input { flex: none; margin: 0 }
.offer:hover { border-color: var(--primary) }
.offer:has(:checked) { border-color: var(--primary); background: color-mix(in oklab, var(--primary) 7%, var(--card)) }

.checkout { display: flex; flex-flow: row wrap; align-items: end; gap: 1rem; max-width: none; background: var(--muted) }
.sum { flex: 1 1 12rem; margin: 0; line-height: 1.2 }
.sum strong { font-size: 1.75rem }
.sum small { display: block; margin-top: 0.2rem; color: var(--muted-foreground) }
.checkout > button { align-self: end }

/* The list of suggestions would otherwise add a gap under its field. */
.suggesting { row-gap: 0 }
.suggesting > span { margin-bottom: 0.375rem }
