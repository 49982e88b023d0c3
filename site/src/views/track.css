.track { display: flex; align-items: center; gap: 4px }
.track :global(input) { flex: 1; width: 0; accent-color: var(--amber) }
.reading { color: var(--amber); font-variant-numeric: tabular-nums }
