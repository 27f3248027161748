.figures { font-size: 0.85rem }
.figures :global(td), .figures :global(th) { height: auto; padding-block: 0.2rem }
