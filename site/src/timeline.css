ul { margin: 0; padding: 0; list-style: none }
.line { display: grid; grid-template-columns: minmax(0, 13rem) minmax(0, 1fr); gap: 0 0.8rem; margin: 0 }
a { align-self: center; overflow: hidden; color: inherit; text-decoration: none; text-overflow: ellipsis; white-space: nowrap }
a:hover { text-decoration: underline }
.years { display: flex; margin-bottom: 0.2rem; color: var(--muted-foreground); font-size: 0.8rem }
.years span { flex: 1; text-align: center }

/* There's a column for each of the eight seasons that a plan looks ahead. */
.track { padding: 0.25rem 0; background: linear-gradient(90deg, var(--border) 1px, transparent 0) 0 0 / 12.5% }

.bar {
  display: block;
  padding-right: 0.45em;
  border-radius: 0 1rem 1rem 0;
  background: var(--tone-fill);
  font-size: 0.8rem;
  font-weight: 600;
  line-height: 1.4rem;
  text-align: right;
  white-space: nowrap;
  print-color-adjust: exact;
}

.bar.none { padding: 0 0 0 0.4rem; border-left: 3px solid var(--tone); background: none; color: var(--tone); text-align: left }

@media (max-width: 40rem) {
  .line { grid-template-columns: minmax(0, 1fr) }
  li.line { margin-top: 0.3rem }
  .years, .bar { font-size: 0.7rem }
}
