/* The rows of holes along the edges are drawn with a gradient. */
.filmstrip { --holes: repeating-linear-gradient(90deg, transparent 0 0.9rem, #ffffffb3 0.9rem 1.6rem); display: grid; grid-template-columns: repeat(auto-fit, minmax(13rem, 1fr)); gap: 0.6rem; padding: 1.75rem 0.6rem; border-radius: var(--radius); list-style: none; background: var(--holes) 0 0.6rem / 100% 0.55rem no-repeat, var(--holes) 0 calc(100% - 0.6rem) / 100% 0.55rem no-repeat, var(--film) }
.frame { display: flex; flex-direction: column; gap: 0.4rem; min-height: 11rem; margin: 0; padding: 1rem; border-radius: 0.4rem; background: color-mix(in oklab, var(--kind) 6%, var(--card)); overflow-wrap: anywhere }
.frame.lacking { background: var(--missing-wash); outline: 2px dashed var(--missing); outline-offset: -0.4rem }
.frame > * { margin: 0 }
.frame h2 { font-size: 1.25rem }
.frame .status { margin-top: auto; padding-top: 0.5rem }
.kind { display: flex; align-items: center; gap: 0.4rem; color: var(--kind); font-size: 0.8125rem; font-weight: 600 }
