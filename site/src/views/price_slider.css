/* The track changes color at the price where the answer does. */
.slider input {
  --edge: calc(0.625rem + (100% - 1.25rem) * var(--share));
  width: 100%;
  height: 1.5rem;
  appearance: none;
  background: linear-gradient(to right, var(--accept) var(--edge), var(--loop) var(--edge)) center / 100% 0.5rem no-repeat;
}

.slider input::-webkit-slider-runnable-track { height: 1.25rem; background: none }
.slider input::-moz-range-track, .slider input::-moz-range-progress { background: none }

.slider input::-webkit-slider-thumb {
  width: 1.25rem;
  height: 1.25rem;
  margin: 0;
  appearance: none;
  border: 3px solid var(--ink);
  border-radius: 50%;
  background: var(--paper);
  box-shadow: none;
  clip-path: none;
}

.zones { display: flex; justify-content: space-between; font-weight: 600 }
.cheap { color: var(--accept) }
.dear { color: var(--loop) }

.trial { display: flex; flex-wrap: wrap; gap: 0.125rem 0.5rem; margin-top: 0.25rem }
.trial p { width: 100%; margin: 0; color: var(--waiting); font-weight: 700 }
.trial button { flex: 1 }
