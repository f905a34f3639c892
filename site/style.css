@import "stet/look";

@palette { color: #b81f48; gray: warm }

:root {
  --font-heading: "Iowan Old Style", "Palatino Linotype", Palatino, Georgia, "Liberation Serif", serif;
  --radius: 0.6rem;
  --paper: #f5edda;
  --sheet: #fffcf3;
  --ink: #33261f;
  --rhubarb: #b81f48;
  --leaf: #3f7a33;
  --rosette: #2c56a8;
  --barren: #7b7066;
  --root: #dca465;
  --wood: #857260;
  --rot: #261c22;
  --lift: 0 1px 2px rgb(70 45 10 / 0.18);
  --settle: cubic-bezier(0.2, 1.3, 0.4, 1);
}

/* A row that gets the focus has to scroll clear of "Plant the pieces", which stays at the bottom. */
@media (width > 56rem) {
  html:has(.finish) { scroll-padding-bottom: 7rem }
}
html, body, .app { color: var(--ink); background: var(--paper) }
h1, h2, h3 { font-family: var(--font-heading); letter-spacing: 0 }
h2 { margin: 0 0 0.5rem; font-size: 1.3rem }

button:not(.primary, .danger, .ghost, .icon, .on-dark) { background-color: var(--sheet); box-shadow: inset 0 0 0 1px #d6c8a8 }
button:not(.primary, .danger, .ghost, .icon, .on-dark):enabled:hover { background-color: white }
button.on-dark { color: inherit; background: rgb(255 255 255 / 0.12) }
button.on-dark:enabled:hover { background: rgb(255 255 255 / 0.24) }
dialog { color: var(--ink); background: var(--sheet) }

.unbroken { white-space: nowrap }

.app { max-width: 88rem; margin: 0 auto; padding: 0 clamp(0.6rem, 2vw, 1.75rem) 1.5rem }

@media (prefers-reduced-motion: reduce) {
  * { animation: none !important; transition: none !important }
}
