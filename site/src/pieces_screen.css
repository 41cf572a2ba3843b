.piece-filters { flex-wrap: nowrap; --gap: 1rem }
.piece-filters label { white-space: nowrap }
.about { flex: 1 1 15rem; padding-inline-end: 0.5rem; overflow-wrap: anywhere }
.about strong { margin-inline-end: 0.5rem; font-weight: 600 }
.about small { white-space: normal }

/* A piece's menu stays beside its name when the ticks move under them. */
@media (width < 60rem) {
  li > :global(.ticks) { order: 1; flex-basis: 100% }
}
