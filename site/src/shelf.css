.shelf {
  display: grid;
  grid-template-columns: repeat(auto-fill, minmax(8.5rem, 1fr));
  gap: 2rem 0;
  padding: 0;
  list-style: none;
}

.row { flex-wrap: nowrap }
input { width: 12rem; min-width: 0 }
li { margin: 0 }
a { display: grid; justify-items: center; color: inherit; text-align: center; text-decoration: none }
strong { padding: 0 0.4rem; font-family: var(--font-heading); font-size: 1.05em; line-height: 1.2; overflow-wrap: anywhere }
small { color: var(--muted-foreground) }

/* The boards of neighboring jars meet, and so make one shelf at any width. */
.board {
  display: grid;
  justify-items: center;
  width: 100%;
  margin-bottom: 0.7rem;
  border-bottom: 0.7rem solid var(--wood);
  box-shadow: 0 3px 0 color-mix(in srgb, var(--wood) 70%, black);
}

@media (max-width: 30rem) {
  .shelf { grid-template-columns: repeat(3, minmax(0, 1fr)); font-size: 0.85rem; --jar-width: 4.8rem }
}

.figures { font-size: 0.86em }
.badge { margin-top: 0.25rem }
.board :global(svg) { transition: translate 0.15s }
a:hover @media (max-width: 30rem) {
  .shelf { grid-template-columns: repeat(3, minmax(0, 1fr)); font-size: 0.85rem; --jar-width: 4.8rem }
}

.figures { font-size: 0.86em }
.badge { margin-top: 0.25rem }
.board :global(svg) { translate: 0 -5px }
a:hover strong { text-decoration: underline }
