.methods {
  display: grid;
  flex: none;
  grid-template-columns: repeat(3, 1fr);
  gap: 0.5rem;
  margin: 0;
  padding: 0.75rem;
  border: 0;
  box-shadow: none;
}

.methods :global([role=tab]) {
  display: flex;
  flex-direction: column;
  gap: 0;
  height: auto;
  margin: 0;
  padding: 0.25rem 0.25rem 0.5rem;
  border: 1px solid var(--border);
  border-radius: 0.625rem;
  box-shadow: none;
}

.methods :global([aria-selected=true]) {
  border-color: var(--accept);
  background: color-mix(in srgb, var(--accept) 9%, transparent);
  box-shadow: 0 0 0 1px var(--accept);
}

svg { width: 100%; height: 3.75rem; fill: none; stroke-linecap: round }
.offered { stroke: var(--track); stroke-width: 7; opacity: 0.5 }
.built { stroke: var(--accept); stroke-width: 28 }
