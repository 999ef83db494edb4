/* Six columns have to fit a tablet, whatever the names. */
section :global(.wrap) { min-width: 5.5rem; overflow-wrap: anywhere }
.row { flex-wrap: nowrap }
