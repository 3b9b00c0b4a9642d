.toolbar {
  z-index: 1;
  display: flex;
  flex-direction: column;
  align-self: center;
  gap: 0.125rem;
  margin-left: 0.75rem;
  padding: 0.25rem;
  border-radius: 0.75rem;
  background: var(--paper);
  box-shadow: 0 2px 10px #0002;
}

button {
  flex-direction: column;
  gap: 0.125rem;
  height: auto;
  padding: 0.4rem 0.5rem;
  font-size: 0.75rem;
}

button[aria-pressed=true] { background: var(--ink); color: var(--paper) }

.hint {
  position: absolute;
  bottom: 0.375rem;
  left: 0.5rem;
  margin: 0;
  padding: 0.125rem 0.625rem;
  border-radius: 1rem;
  background: color-mix(in srgb, var(--sea) 80%, transparent);
  color: var(--ink);
  font-size: 0.8125rem;
  pointer-events: none;
}

@media (width < 900px) {
  .toolbar { flex-direction: row; margin: 0.5rem 0 0 }
  button { flex-direction: row; gap: 0.25rem }
  .hint { position: static; order: 1; text-align: center }
}
