@import "stet/look";

@palette { color: #3f6b3a; gray: warm }

:root {
  --background: light-dark(#faf6ec, #191a16);
  --card: light-dark(#fffefa, #22231e);
  --wood: light-dark(#c0935c, #75552f);
  --font-heading: "Iowan Old Style", "Palatino Linotype", Palatino, Georgia, "Liberation Serif", serif;
  --font-size: 15px;
  --radius: 0.6rem;
}

h1 { font-size: clamp(1.8rem, 4vw, 2.6rem); line-height: 1.1 }
h2 { font-family: var(--font-heading); font-size: 1.45rem }
.flow > section { border-top-color: var(--border); border-top-width: 1px }
.brand { font-family: var(--font-heading); font-size: 1.25rem }

/* Just above a phone's width, the top bar has no room for five links with their icons. */
@media (48rem < width < 56rem) { .shell > header nav svg { display: none } }

/* A main column with a narrow one beside it, which goes below on a small screen. */
.beside { display: grid; grid-template-columns: minmax(0, 1fr); gap: 1rem; align-items: start }
@media (min-width: 56rem) { .beside { grid-template-columns: minmax(0, 1fr) 21rem } }

.urgency-at_risk, .urgency-gone { --tone: var(--destructive); --tone-soft: var(--destructive-soft) }
.urgency-this_season { --tone: var(--warning); --tone-soft: var(--warning-soft); --tone-fill: light-dark(#f3bd5c, #8a5d12) }
.urgency-next_season { --tone: light-dark(#5f6210, #d5d87a); --tone-soft: light-dark(#f2f1cf, #34351a); --tone-fill: light-dark(#dfdc8b, #5f6122) }
.urgency-safe { --tone: var(--success); --tone-soft: var(--success-soft); --tone-fill: light-dark(#a9cf94, #3b6136) }
.badge[class*="urgency-"] { color: var(--tone); background: var(--tone-soft) }

#screen { outline: none }
.tools { --gap: 0.2rem; flex-wrap: nowrap }
.sample-notice { width: fit-content; max-width: none; padding: 0.35rem 0.9rem; border-radius: var(--radius); background: var(--selected); font-size: 0.9rem }

/* A form's short fields go two to a row. */
.fields { display: grid; grid-template-columns: repeat(auto-fit, minmax(max(8.5rem, 40%), 1fr)); gap: 1rem; align-items: start }
.fields label { margin: 0 }
.fields > button { align-self: end }

.cards { display: grid; grid-template-columns: repeat(auto-fill, minmax(min(100%, 22rem), 1fr)); gap: 1rem; padding: 0; list-style: none }
.cards > li { margin: 0 }
.cards h3 { margin: 0; font-family: var(--font-heading); font-size: 1.25rem; line-height: 1.2; overflow-wrap: anywhere }
.cards h3 a { color: inherit; text-decoration: none }
.cards h3 a:hover { text-decoration: underline }
