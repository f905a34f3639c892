.ending {
  grid-column: 1 / -1;
  display: flex;
  flex-wrap: wrap;
  align-items: center;
  gap: 0.8rem 2rem;
  padding: 1.1rem 1.5rem;
  border-radius: 1rem;
  color: white;
  background: linear-gradient(100deg, #98163b, #c22a52 55%, #3f7a33);
  animation: unfurl 0.7s var(--settle);
}
.lost { background: #4b4039 }
@keyframes unfurl { from { scale: 0.9; opacity: 0 } }

div { flex: 1 1 20rem }
h2 { margin: 0; font-size: 1.8rem }
p { margin: 0.2rem 0 0 }
button { color: var(--ink) }
