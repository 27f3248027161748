.figures { font-size: 0.85rem }
.figures :global(td), .figures :global(th) { height: auto; padding-block: 0.2rem }

@media (width < 44rem) {
  .figures :global(td), .figures :global(th) { min-width: 0; padding-inline: 0.25rem; font-size: 0.75rem }
}
