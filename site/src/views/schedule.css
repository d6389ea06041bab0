.schedule :global(tr), .schedule :global(th) { --row-background: var(--card); background: var(--card) }
.schedule :global(td:nth-child(2)) { font-weight: 600 }
.schedule :global(td:nth-child(-n + 2)) { white-space: normal }
