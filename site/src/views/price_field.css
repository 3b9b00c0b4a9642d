label { display: flex; flex: 1; align-items: center; gap: 0.5rem }
input { width: 5.5rem; font-weight: 700 }
small { order: 1; width: 100% }
