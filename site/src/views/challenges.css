form { display: flex; flex-wrap: wrap; gap: 0.75rem; align-items: end; }
input { width: 11rem; }
