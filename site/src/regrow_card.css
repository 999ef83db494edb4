li { display: flex; align-items: flex-start; gap: 1.1rem; --jar-width: clamp(4rem, 8vw, 6.4rem) }
.details { display: flex; flex: 1; flex-direction: column; align-self: stretch; gap: 0.55rem; min-width: 0; overflow-wrap: anywhere }
.details > p { margin: 0 }
.first-test, .sowing, .grow-out { font-weight: 600 }
.row { margin-top: auto; padding-top: 0.2rem; --gap: 0.5rem }
