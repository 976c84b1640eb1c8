.note { font-size: 0.85rem; overflow-wrap: anywhere }
