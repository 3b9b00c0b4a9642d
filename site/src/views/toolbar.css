.toolbar {
  grid-area: tools;
  z-index: 1;
  display: flex;
  flex-direction: column;
  align-self: center;
  gap: 0.125rem;
  margin: 0.25rem 0 0.25rem 0.75rem;
  padding: 0.25rem;
  border-radius: 0.75rem;
  background: var(--paper);
  box-shadow: 0 2px 10px #0002;
}

button {
  flex-direction: column;
  gap: 0.125rem;
  height: auto;
  padding: 0.4rem 0.5rem;
  font-size: 0.75rem;
}

button[aria-pressed=true] { background: var(--ink); color: var(--paper) }

.hint {
  grid-area: hint;
  order: 1;
  justify-self: center;
  margin: 0 0 0.25rem;
  padding: 0.125rem 0.625rem;
  border-radius: 1rem;
  background: color-mix(in srgb, var(--sea) 80%, transparent);
  color: var(--ink);
  font-size: 0.8125rem;
  pointer-events: none;
}

@media (width >= 900px) and (height < 660px) { button { padding-block: 0.125rem } }

@media (width < 900px) {
  .toolbar { flex-direction: row; margin: 0.5rem 0 0 }
  button { flex-direction: row; gap: 0.25rem }
  .hint { margin: 0; text-align: center }
}
