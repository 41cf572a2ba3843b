.job { display: flex; align-items: center; gap: 0.6rem }
.job a { color: inherit; font-weight: 600; text-decoration: none }
.job a:hover { text-decoration: underline }
.place { flex: none; display: grid; place-items: center; min-width: 1.75rem; height: 1.75rem; margin-inline-end: 0.25rem; border-radius: 1rem; background: var(--muted); color: var(--muted-foreground); font-size: 0.8125rem; font-weight: 650 }
.place.top { background: var(--primary); color: var(--primary-foreground) }
.score { display: flex; align-items: center; gap: 0.75rem; min-width: 11rem }
.score strong { min-width: 3.25rem; text-align: end }
.score progress { flex: 1; width: 8rem }
