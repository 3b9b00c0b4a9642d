@import "stet/look";

@palette { color: #0b7a53; gray: warm }

/* Green is always an accepted link, violet a divide, and red a loop. */
:root {
  --font-heading: "Iowan Old Style", "Palatino Linotype", Palatino, Georgia, serif;
  --accept: light-dark(#0b7a53, #52dba2);
  --divide: light-dark(#6d35c9, #c3a4ff);
  --loop: light-dark(#c92f3a, #ff8f8f);
  --waiting: light-dark(#a85a00, #ffc062);
  --ink: light-dark(#24303c, #f1eee4);
  --paper: light-dark(#fffdf7, #191f25);
  --track: light-dark(#8b8672, #979c98);
  --land: light-dark(#f3e9cd, #3a3d39);
  --sea: light-dark(#b7dae6, #102634);
}

.app {
  display: grid;
  grid-template: "masthead side" auto "stage side" 1fr / minmax(0, 1fr) 24rem;
  min-height: max(100dvh, 36rem);
}

.masthead {
  grid-area: masthead;
  display: flex;
  align-items: center;
  gap: 0.25rem;
  padding: 0.5rem 1.25rem;
}

.masthead h1 { margin: 0 auto 0 0; font-size: 1.4rem }
.stage { grid-area: stage; display: flex; flex-direction: column; min-width: 0 }

.sidebar {
  grid-area: side;
  display: flex;
  flex-direction: column;
  min-height: 0;
  border-left: 1px solid var(--border);
}

.copy-working { flex: none; margin: 0 0.75rem 0.5rem }
.side-panel { display: flex; flex: 1; flex-direction: column; min-height: 0; margin: 0; padding: 0 }
.side-panel hgroup { margin: 0.25rem 1.25rem 0.625rem }
.side-panel h2 { font-size: 1.15rem }
.side-panel hgroup p { margin: 0; font-size: 0.8125rem }

.sea {
  display: grid;
  grid-template: "tools map" minmax(0, 1fr) "tools hint" auto / auto minmax(0, 1fr);
  flex: auto;
  overflow: hidden;
  background: var(--sea) url(/waves.svg);
}

/* The map and the side panel take what room there is. The rest can't shrink, so where the toolbar
   wouldn't fit, the page grows. */
@media (width >= 900px) { #map, .sidebar { contain: size } }

/* Beside the side panel, a fourth label would push the title onto a third line. */
@media (900px <= width < 1020px) { .type-the-map span { display: none } }

@media (width < 900px) {
  .sidebar { border-left: 0 }
  .sea { display: flex; flex-direction: column }
  /* A list that filled the screen would take every swipe for itself. */
  .side-panel { max-height: min(32rem, 75dvh) }
  .app { display: block }
  .masthead { padding-inline: 0.75rem }
  .masthead h1 { font-size: 1.05rem }
}

@media (prefers-reduced-motion: reduce) {
  * { animation: none !important; transition: none !important }
}
