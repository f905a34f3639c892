ul { margin: 0; padding: 0; list-style: none }
li { margin: 0 }

.notes { display: grid; grid-template-columns: repeat(auto-fill, minmax(max(10rem, 19%), 1fr)); gap: 0.6rem }
.notes li {
  display: flex;
  flex-direction: column;
  gap: 0.2rem;
  padding: 0.6rem 0.8rem 0.7rem;
  border-radius: 0.6rem;
  background: var(--sheet);
  box-shadow: var(--lift);
}
h3 { display: flex; align-items: center; gap: 0.35rem; margin: 0; font-size: 1.02rem; color: var(--leaf) }
q { font: italic 0.95rem/1.25 var(--font-heading) }
.terms { margin: auto 0 0; padding-top: 0.2rem; font-size: 0.92rem; line-height: 1.3 }
small { display: block; font-size: 0.82rem; color: var(--muted-foreground) }
.nobody { margin: 0 0 0.5rem; color: var(--muted-foreground) }

.wishes li { display: flex; align-items: center; gap: 0.45rem; padding: 0.15rem 0; font-size: 0.9rem }
.wishes strong { white-space: nowrap }
.wishes span { flex: 1; font-size: 0.82rem; color: var(--muted-foreground) }
.wishes b { white-space: nowrap }
.is-met { color: var(--leaf) }

.notes .pie-note { background: #fdeeea }
.pie-note h3 { color: var(--rhubarb) }
.pie-note .terms { margin-bottom: 0.25rem; font-size: 0.82rem; color: var(--muted-foreground) }
