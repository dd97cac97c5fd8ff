textarea { min-height: 9rem; max-height: 14rem; font-family: ui-monospace, monospace }
