.beds {
  display: grid;
  grid-template-columns: repeat(3, minmax(0, 1fr));
  margin: 0;
  padding: 0;
  overflow: hidden;
  list-style: none;
  border-radius: 1rem;
  background: linear-gradient(#c5e0e4, #f1f3dc 45%);
}
/* Leaves hang over the next bed, so a planted bed is drawn above a bare one. */
.bed:has(.underground) { z-index: 1 }
.bed { display: grid; grid-template-rows: auto 1fr; margin: 0 }
.bed > svg { display: block; width: 100%; overflow: visible }
.underground { overflow: visible }
.fence { fill: #fbf6e6; stroke: #ddd3b4 }
.soil { fill: #3b2a1e }
.marker { fill: #d9b77c; stroke: #8a6a3a; stroke-width: 2; stroke-linejoin: round }

.caption {
  display: flex;
  flex-direction: column;
  align-items: center;
  gap: 0.2rem;
  min-height: 7.6rem;
  padding: 0.2rem 0.4rem 0.9rem;
  text-align: center;
  color: #f6ecd9;
  background: #3b2a1e;
}
h3 { margin: 0; font-size: 1.08rem }
p { margin: 0 0 0.3rem; font-size: 0.8rem; line-height: 1.35; color: #d5c4aa }
.moves { display: flex; flex-wrap: wrap; justify-content: center; gap: 0.3rem; margin-top: auto }
button { min-width: 5rem; padding-inline: 0.5rem }

@media (max-width: 30rem) {
  h3 { font-size: 0.9rem }
  p { font-size: 0.72rem }
  .look { padding-inline: 0.3rem; font-size: 0.8rem }
}
