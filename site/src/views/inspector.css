/* The height is fixed so that the map never shifts under the pointer when the words change. */
.caption {
  display: flex;
  flex-wrap: wrap;
  gap: 0.75rem 1.5rem;
  height: 10.5rem;
  padding: 0.75rem 1.25rem;
  overflow-y: auto;
  border-top: 1px solid var(--border);
}

@media (width < 1200px) { .caption { height: 12rem } }

.controls { display: flex; flex: 0 0 16rem; flex-direction: column; gap: 0.625rem }
.buttons { display: flex; flex-wrap: wrap; align-items: center; gap: 0.25rem }
.link-menu { flex: 1 }
.tick { display: flex; align-items: center; gap: 0.375rem; white-space: nowrap }

/* A refused price's warning floats in the space above the field. */
.for-link { gap: 0.25rem; padding-top: 0.5rem }
.for-link .buttons { position: relative }

/* The tick box goes beside the price where the panel is wide, and below it where it's tall. */
@media (width >= 1200px) { .for-link { flex-basis: 20.5rem } }
@media (width < 1200px) { .tick { order: 1; width: 100% } }

@media (width < 900px) {
  .caption { height: auto; min-height: 11rem }
  .controls { flex-grow: 1 }
  .tick { min-height: 2.75rem }
}
