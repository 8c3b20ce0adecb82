.results :global(td) { white-space: nowrap }
.results :global(td:last-child) { font-weight: 700 }
