summary { font-size: 1.15rem; font-weight: 700 }
.columns { --gap: 2rem }
.columns :global(tbody tr:last-child) { font-weight: 700 }
