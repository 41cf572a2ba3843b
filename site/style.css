@import "stet/look";

@palette { color: #6d3fe0 }

:root {
  --radius: 0.6rem;
  --ready: light-dark(#146c3a, #7ee2a8);
  --ready-wash: light-dark(#e3f6ea, #12301f);
  --missing: light-dark(#8a4b00, #fcc96b);
  --missing-wash: light-dark(#fff4dc, #38290c);
  --film: light-dark(#211c33, #332d47);
}

/* The frame */
.me { flex-wrap: nowrap }
.me > a { display: flex; align-items: center; gap: 0.5rem; color: inherit; text-decoration: none; line-height: 1.15 }
.me small { display: block; color: var(--muted-foreground); text-transform: capitalize }
@media (width < 64rem) { .who { display: none } }
@media (48rem <= width < 64rem) { .shell > header nav svg { display: none } }
.interlude { display: grid; justify-items: center; gap: 0.75rem; padding: 15dvh 1rem; text-align: center }
.interlude > * { margin: 0 }
.interlude > svg { width: 2.5rem; height: 2.5rem; color: var(--primary-text) }
.short-form { max-width: 34rem }

/* Signing in */
.welcome { display: grid; gap: 2rem 5rem; align-content: center; align-items: center; justify-content: center; grid-template-columns: repeat(auto-fit, minmax(min(20rem, 100%), 24rem)); min-height: 100dvh; padding: 1.5rem; background: radial-gradient(70rem 40rem at 15% 0, color-mix(in oklab, var(--primary) 16%, transparent), transparent) }
.pitch p { margin: 0 }
.pitch { display: grid; gap: 1rem; font-size: 1.25rem; color: var(--muted-foreground) }
.wordmark { display: flex; align-items: center; gap: 0.3em; font-size: 3rem; font-weight: 750; letter-spacing: -0.03em; color: var(--foreground) }
.wordmark svg { width: 1em; height: 1em; color: var(--primary-text) }
.sign-in { width: 100%; max-width: 24rem; margin-inline: auto }
.signed-out { visibility: hidden }
.sign-in-again { width: 26rem; border: 0; background: none; box-shadow: none }
.sign-in-again[open] { display: grid; gap: 1rem }
.sign-in-again > .row { order: -1 }
.sign-in-again::backdrop { background: var(--background) }
fieldset[name=code] { display: contents }

/* Each kind of piece has a color, wherever it's shown. */
.kind-opening { --kind: light-dark(#be185d, #f9a8d4) }
.kind-scene { --kind: light-dark(#1d4ed8, #93c5fd) }
.kind-closing { --kind: light-dark(#0f766e, #5eead4) }
.kind-icon { flex: none; color: var(--kind) }
h2:has(> .kind-icon) { display: flex; align-items: center; gap: 0.5rem }

.location { display: flex; align-items: center; gap: 0.25rem; width: fit-content; font-size: 0.8125rem; overflow-wrap: anywhere }
.location svg { width: 0.9em; height: 0.9em }

/* An ad's pieces */
.part { display: inline-flex; align-items: center; gap: 0.4rem; padding: 0.15rem 0.5rem; margin-inline-start: -0.5rem; border: 1px dashed transparent; border-radius: 1rem }
td:first-child .part { margin-inline-start: 0 }
.part svg { flex: none; width: 0.95em; height: 0.95em }
.part.missing { border-color: color-mix(in oklab, var(--missing) 55%, transparent); background: var(--missing-wash); color: var(--missing); font-weight: 550 }
.two-lines { line-height: 1.3 }
.two-lines small { display: block; overflow-wrap: anywhere; color: var(--muted-foreground) }

/* The tabs of the ads are tiles, each with its count. */
[role=tablist] { display: grid; grid-auto-flow: column; grid-auto-columns: 1fr; gap: 0.75rem; width: auto; padding: 0; border: 0; background: none; box-shadow: none }
[role=tab] { display: grid; justify-items: start; justify-content: start; align-content: start; gap: 0; height: auto; margin: 0; padding: 0.75rem 1rem; border: 1px solid var(--border); border-radius: var(--radius); background: var(--card); box-shadow: none; text-align: start; white-space: normal }
[role=tab][aria-selected=true] { border-color: var(--primary); box-shadow: inset 0 0 0 1px var(--primary); background: color-mix(in oklab, var(--primary) 5%, var(--card)) }
[role=tab] .count { font-size: 1.75rem; font-weight: 700; line-height: 1.2; color: var(--foreground) }
[role=tab] .count.ready { color: var(--ready) }
[role=tab] .count.waiting { color: var(--missing) }

@media (width < 40rem) {
  [role=tablist] { grid-auto-flow: row; grid-template-columns: 1fr 1fr; gap: 0.5rem }
  [role=tab] { padding: 0.5rem 0.75rem }
  [role=tab] .count { font-size: 1.25rem }
}
