.map-box { width: 46rem; max-width: calc(100vw - 2rem) }
.sides { display: grid; grid-template-columns: minmax(0, 1fr) 12rem; gap: 0.75rem 1.25rem }

.field {
  --code-min-height: min(20rem, 45dvh);
  --code-max-height: var(--code-min-height);
}

.examples { display: grid; align-content: start; gap: 0.75rem }
figure { margin: 0 }
figcaption { margin: 0 0 0.25rem; font-size: 0.8125rem }
pre { margin: 0; padding: 0.375rem 0.625rem; line-height: 1.3 }
[role=alert] { max-height: 6em; overflow-y: auto; overflow-wrap: anywhere }
footer { display: flex; flex-wrap: wrap; justify-content: end; gap: 0.5rem }

@media (width < 600px) {
  .sides { grid-template-columns: minmax(0, 1fr) }
  .field { --code-min-height: 28dvh }
  .examples { grid-template-columns: 1fr 1fr }
  footer button { flex: auto }
}
