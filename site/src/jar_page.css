.back { display: inline-flex; align-items: center; gap: 0.3rem; width: fit-content; text-decoration: none }
.heading { display: flex; flex-wrap: wrap; align-items: center; gap: 1rem 1.3rem; margin-top: 0.5rem; --jar-width: 5.2rem }
.heading hgroup { flex: 1 1 12rem; min-width: 0 }
h1 { overflow-wrap: anywhere }
