textarea { min-height: 10rem; max-height: 40dvh; font-family: ui-monospace, monospace; tab-size: 14 }
