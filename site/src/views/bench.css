.bench { display: grid; grid-template-columns: minmax(0, 1fr) 26rem; gap: 1.5rem; align-items: start }
.beside-mat { display: grid; gap: 1.1rem; align-self: stretch; align-content: start }

/* The button stays in the window, and a long list scrolls behind it. */
.finish { position: sticky; inset-block: 0; display: grid; margin: -0.6rem -0.3rem; padding: 0.6rem 0.3rem; background: var(--paper) }

/* still_mat.css says where this sticks, and how tall the hint is. */
.table {
  --height: max(32rem, 100dvh - 6.5rem);
  position: sticky;
  display: grid;
  grid-template: auto minmax(0, 1fr) auto auto / minmax(0, 1fr);
  height: var(--height);
  border-radius: 1rem;
  color: #f6ecd9;
  background:
    radial-gradient(ellipse at 50% 45%, transparent 35%, rgb(0 0 0 / 0.35)),
    repeating-linear-gradient(0deg, rgb(0 0 0 / 0.09) 0 2px, transparent 2px 6px),
    repeating-linear-gradient(90deg, rgb(255 255 255 / 0.04) 0 2px, transparent 2px 6px),
    #3f4a34;
}

.tools { display: flex; justify-content: space-between; align-items: center; gap: 0.5rem; padding: 0.8rem }
.cuts-left { display: flex; align-items: center; gap: 0.3rem; margin: 0; font-weight: 600; white-space: nowrap }
.cuts-left span { display: flex; font-size: 1.25rem }
.spent { opacity: 0.25 }

.hint { display: flex; align-items: flex-end; justify-content: center; margin: 0; padding: 0 1rem; text-align: center }
.hint.is-slip { color: #ffe14d }

.legend { display: flex; flex-wrap: wrap; justify-content: center; gap: 0.2rem 1.1rem; margin: 0; padding: 0.6rem 1rem 0.9rem; list-style: none; font-size: 0.82rem }
.legend li { display: flex; align-items: center; gap: 0.4rem; margin: 0 }
.swatch { width: 0.9rem; height: 0.9rem; border-radius: 0.25rem; box-shadow: 0 0 0 1px rgb(255 255 255 / 0.35) }
.swatch.living, .swatch.dead { border-radius: 0 50% 50%; rotate: 45deg }
.living { background: #e5274f }
.dead { background: #4f433b }
.root { background: var(--root) }
.wood { background: var(--wood) }
.rot { background: var(--rot) }

@media (max-width: 56rem) {
  .bench { grid-template-columns: minmax(0, 1fr) }
  .table { position: static; height: min(100vw + 9rem, max(24rem, 80dvh)) }
  .finish { position: static }
  .hint { font-size: 0.88rem }
}
@media (max-width: 30rem) {
  .cuts-left span { display: none }
  .tools button { padding-inline: 0.4rem }
}
