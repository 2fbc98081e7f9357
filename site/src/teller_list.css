.tellers { display: flex; flex-wrap: wrap; align-items: center; gap: 0.35rem 0.5rem; font-size: 0.875rem }
.tellers p { width: 100% }
