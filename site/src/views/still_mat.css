/* These keep the mat still while you aim, as still_mat.stet explains. Most are for other views' elements. */

/* The list of pieces can grow, and a scrollbar that came with it would push the mat sideways. */
:global(html) { scrollbar-gutter: stable }

/* The browser would scroll to follow a row that had shifted. */
:global(.bench:has(.mat.is-held)) aside { overflow-anchor: none }

/* In a short window the table sticks partly above it. If the page's end pushed it up there instead, a longer list would let it drop. */
:global(.bench > .table) { top: min(1rem, 100dvh - var(--height) - 2rem) }

/* A longer hint would take room from the mat. A third line overlaps the mat instead. */
:global(#mat-hint) { height: 3em }

/* A mat that's held covers the window, so that it gets the wheel wherever the pointer has got to. */
:global(.mat.is-held)::after { content: ""; position: fixed; inset: 0 }

/* That cover is drawn with the table. "Plant the pieces" is sticky and comes later, so it would otherwise lie on top and get the wheel. */
:global(.table:has(.mat.is-held)) { z-index: 1 }
