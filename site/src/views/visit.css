.visit { display: grid; justify-items: center; gap: 0.5rem; text-align: center }
h2, p { margin: 0 }
q { font: italic 1.15rem var(--font-heading) }
svg { width: 100%; height: min(17rem, 45dvh); border-radius: 0.8rem; background: #3b2a1e }
button { margin-top: 0.5rem }
