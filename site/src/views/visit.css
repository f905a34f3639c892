.visit { display: grid; justify-items: center; gap: 0.5rem; text-align: center }
h2, p { margin: 0 }
q { font: italic 1.15rem var(--font-heading) }
.visit > svg { width: 100%; height: min(17rem, 45dvh); border-radius: 0.8rem; background: #3b2a1e }
/* On a short screen, news of the show takes its room from the picture. */
.visit:has(.due, .rosettes) > svg { height: min(17rem, 30dvh) }
.rosettes { color: var(--rosette); font-weight: 600 }
.rosettes > :global(svg) { display: inline; margin-inline-end: 0.3rem; vertical-align: -0.15em }
button { margin-top: 0.5rem }
