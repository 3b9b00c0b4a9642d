.explanation { flex: 1 1 12rem; min-width: 0 }
.accepted { --tone: var(--accept) }
.rejected { --tone: var(--loop); --reason: var(--loop) }
h2 { margin: 0 0 0.25rem; font-size: 1.4rem; color: var(--tone, inherit) }
p { margin: 0; max-width: none; font-size: 0.95rem }

ul {
  display: flex;
  flex-wrap: wrap;
  align-items: center;
  gap: 0.375rem;
  margin: 0.5rem 0 0;
  padding: 0;
  list-style: none;
  font-size: 0.8125rem;
}

li { margin: 0 }

.exhibit {
  padding: 0.0625rem 0.5rem;
  border: 1px solid;
  border-radius: 1rem;
  color: var(--reason, var(--divide));
}

.exhibit.as-subject { border-color: var(--tone); background: var(--tone); color: var(--paper) }

.legend { gap: 0.25rem 1.125rem; margin-top: 0.75rem; color: var(--muted-foreground) }
.legend li { display: flex; align-items: center; gap: 0.4rem }
.legend li::before { content: ""; width: 1.5rem }
.legend .for-tick::before { content: none }
.for-accepted::before { border-top: 5px solid var(--ink) }
.for-rejected::before { border-top: 3px dotted var(--track) }
.for-divide::before { border-top: 3px dashed var(--divide) }

.for-loop::before {
  height: 0.875rem;
  border: 3px solid var(--loop);
  border-radius: 1rem;
  opacity: 0.7;
}

.for-group::before {
  height: 0.875rem;
  border-radius: 0.25rem;
  background: light-dark(oklch(0.89 0.075 150), oklch(0.4 0.06 150));
}
