.offer { max-width: 100%; white-space: normal; overflow-wrap: anywhere; }
.pads { display: grid; grid-template-columns: repeat(2, minmax(0, 1fr)); gap: 1.25rem; }
