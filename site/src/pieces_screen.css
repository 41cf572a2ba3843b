.piece-filters { flex-wrap: nowrap; --gap: 1rem }
.piece-filters label { white-space: nowrap }
.about { flex: 1 1 15rem; padding-inline-end: 0.5rem; overflow-wrap: anywhere }
.about strong { margin-inline-end: 0.5rem; font-weight: 600 }
.about small { white-space: normal }
.pieces > :global(nav) { margin-block-start: 1rem }

/* What's scrolled to stays clear of the frame's bars. */
.pieces, li { scroll-margin-block: 4.5rem }

/* A piece's menu stays beside its name when the ticks move under them. */
@media (width < 60rem) {
  li > :global(.ticks) { order: 1; flex-basis: 100% }
}
