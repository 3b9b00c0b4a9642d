/* The height is fixed so that the map never shifts under the pointer when the words change. */
.caption { display: flex; flex-wrap: wrap; gap: 0.75rem 1.5rem; height: 9.5rem; padding: 0.75rem 1.25rem; overflow-y: auto; border-top: 1px solid var(--border) }
@media (width < 1200px) { .caption { height: 12rem } }

.controls { display: flex; flex: 0 0 16rem; flex-direction: column; gap: 0.625rem }
.buttons { display: flex; flex-wrap: wrap; align-items: center; gap: 0.25rem }

/* The track changes color at the price where the answer does. */
.slider input {
  --edge: calc(0.625rem + (100% - 1.25rem) * var(--share));
  width: 100%;
  height: 1.5rem;
  appearance: none;
  background: linear-gradient(to right, var(--accept) var(--edge), var(--loop) var(--edge)) center / 100% 0.5rem no-repeat;
}

.slider input::-webkit-slider-runnable-track { height: 1.25rem; background: none }
.slider input::-moz-range-track, .slider input::-moz-range-progress { background: none }
.slider input::-webkit-slider-thumb { width: 1.25rem; height: 1.25rem; margin: 0; appearance: none; border: 3px solid var(--ink); border-radius: 50%; background: var(--paper); box-shadow: none; clip-path: none }
.zones { display: flex; justify-content: space-between; font-weight: 600 }
.cheap { color: var(--accept) }
.dear { color: var(--loop) }

@media (width < 900px) {
  .caption { height: auto; min-height: 11rem }
  .controls { flex-grow: 1 }
}
