.side-panel {
  display: grid;
  grid-template-columns: minmax(0, 1fr);
  gap: 0.9rem;
  padding: 1.1rem 1.25rem 1.25rem;
  border: 1px solid var(--rule);
  border-radius: 14px;
  background: var(--panel);
  --secondary: #222e49;

  /* The look's controls would turn light on paper, but this background doesn't. */
  color-scheme: dark;
}

.topic { margin: 0; padding: 0 }

/* There's room for the tip, so that the buttons don't move when it comes and goes. */
.summary { min-height: 7.6rem }

@media (width < 44rem) {
  .side-panel { padding-inline: 0.8rem }

  /* All five tabs stay in view. */
  .side-panel :global([role="tablist"]) { flex-wrap: wrap; justify-content: space-between; gap: 0 0.4rem }
  .side-panel :global([role="tab"]) { font-size: 0.87rem }
}
