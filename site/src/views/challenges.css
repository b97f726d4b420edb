form { display: flex; flex-wrap: wrap; gap: 0.75rem; }
form > button { align-self: end; }
input { width: 11rem; }
header { display: flex; flex-wrap: wrap; gap: 0.25rem 1rem; align-items: baseline; justify-content: space-between; }
h2 { font-size: 1.15rem; }
