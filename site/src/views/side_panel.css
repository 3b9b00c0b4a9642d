.entries {
  min-height: 0;
  margin: 0;
  padding: 0 0.75rem 0.5rem;
  overflow-y: auto;
  list-style: none;
  scroll-behavior: smooth;
}

.taken { flex: none; margin-bottom: 0.5rem; border-bottom: 1px dashed var(--track) }
.nothing { padding: 1.5rem; color: var(--muted-foreground); text-align: center }

.entry {
  --tone: var(--track);
  display: grid;
  grid-template-columns: 2.75rem 2.25rem 1fr 5rem;
  align-items: center;
  gap: 0.625rem;
  margin: 0;
  padding-inline: 0.5rem;
  border-radius: 0.375rem;
  white-space: nowrap;
}

.entry.accepted { --tone: var(--accept) }
.entry.rejected { --tone: var(--loop) }

.entry.current {
  background: color-mix(in srgb, var(--tone) 12%, transparent);
  box-shadow: inset 0 0 0 1.5px var(--tone);
}

.entry b, .entry small { text-align: right }
.entry small { color: var(--tone) }
.entry.undecided small { color: var(--waiting) }

.bar {
  min-width: 2px;
  height: 0.375rem;
  border-radius: 1rem;
  background: var(--tone);
  opacity: 0.35;
}

.accepted .bar { opacity: 1 }
#queue .entry { animation: arrive 0.35s ease-out }
@keyframes arrive { from { opacity: 0; translate: -0.5rem 0 } }

.group {
  display: flex;
  align-items: center;
  gap: 0.5rem;
  margin: 0 0 0.375rem;
  padding: 0.375rem 0.75rem 0.375rem 0.375rem;
  border-radius: 1.25rem;
  background: var(--land);
  transition: background 0.6s;
}

.group.colored { background: light-dark(oklch(0.89 0.075 var(--hue)), oklch(0.4 0.06 var(--hue))) }
.members { display: flex; flex: 1; flex-wrap: wrap; gap: 0.1875rem }

.members b {
  display: grid;
  place-items: center;
  width: 1.625rem;
  height: 1.625rem;
  border: 1.5px solid var(--ink);
  border-radius: 50%;
  background: var(--paper);
  font-size: 0.8125rem;
}

.choice { display: flex; align-items: center; gap: 0.25rem; font-weight: 600; white-space: nowrap }
