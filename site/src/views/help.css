.help { width: 46rem; max-width: calc(100vw - 2rem) }
header { display: flex; align-items: center; justify-content: space-between }
.rules { display: grid; grid-template-columns: repeat(auto-fit, minmax(11rem, 1fr)); gap: 0.75rem }

.rules > div {
  padding: 0.75rem;
  border-radius: 0.5rem;
  background: color-mix(in srgb, var(--tone) 9%, transparent);
}

.rules h3 { margin: 0 0 0.25rem; color: var(--tone) }
.divide { --tone: var(--divide) }
.cycle { --tone: var(--loop) }
.tie { --tone: var(--waiting) }

.keys {
  display: grid;
  grid-template-columns: repeat(auto-fit, minmax(16rem, 1fr));
  column-gap: 2rem;
}
