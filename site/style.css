@import "stet/look";

@palette { color: #3f6b3a; gray: warm }

:root {
  --background: light-dark(#faf6ec, #191a16);
  --card: light-dark(#fffefa, #22231e);
  --wood: light-dark(#c0935c, #75552f);
  --font-heading: "Iowan Old Style", "Palatino Linotype", Palatino, Georgia, "Liberation Serif", serif;
  --font-size: 15px;
  --radius: 0.6rem;
}

h1 { font-size: clamp(1.8rem, 4vw, 2.6rem); line-height: 1.1 }
h2 { font-size: 1.45rem }
.brand { font-family: var(--font-heading); font-size: 1.25rem }
