.assembled { border-color: transparent; background: var(--ready-wash); color: var(--ready) }
.assembled > div { flex: 1 1 12rem }
