/* A warning has no use for its blank button, or for the key that leads to it. */
.warnings :global(:is(button:empty, kbd)) { display: none; }

/* The notice that saving has failed is in the middle of the window's bottom edge, so in a narrow
   window the warnings move above it. There's 1rem below the notice and 1rem above it, and its room
   is for two lines on a touch screen, which take 68px. */
@media (width < 1200px) {
  :global(body:has(#notices p)) .warnings {
    --room-for-notice: 4.5rem;
    --toasts-inset: auto 1rem calc(1rem + var(--room-for-notice) + 1rem) auto;
  }
}
