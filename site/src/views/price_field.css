label { display: flex; flex: 1; align-items: center; gap: 0.5rem }
input { width: 5.5rem; font-weight: 700 }

/* The warning goes as a press takes the focus. If it took up room, the control would then move out
   from under that press. */
small { position: absolute; bottom: 100%; margin: 0 0 0.125rem; line-height: 1.15 }
