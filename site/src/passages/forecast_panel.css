.ahead { display: flex; gap: 0.75rem; align-items: center }
.ahead input { width: 5rem }
.range { font-size: 0.95rem; overflow-wrap: anywhere }
