/* This keeps the table's header under the bench and the advice, as it scrolls past them. */
.results { isolation: isolate }
.results :global(td) { white-space: nowrap }
.results :global(td:last-child) { font-weight: 700 }
