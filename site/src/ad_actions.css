/* It floats, so that selecting a row doesn't move the others. */
.selection-bar { position: sticky; bottom: 1rem; z-index: 2; width: fit-content; margin: 1rem auto 0; padding: 0.6rem 1rem; box-shadow: 0 0.5rem 2rem #0003 }

@media (width < 48rem) {
  .selection-bar { bottom: 4.5rem }
}
