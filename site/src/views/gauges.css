dl {
  display: grid;
  grid-template-columns: repeat(4, minmax(0, 1fr));
  gap: 0;
  margin: 0;
  border-top: 1px solid var(--border);
  background: var(--well);
  container-type: inline-size;
}

.gauge { --tone: var(--red); padding: 9px 14px 13px }
.gauge.good { --tone: var(--green) }
.gauge + .gauge { border-left: 1px solid var(--border) }

dt, small { color: var(--muted-foreground); font-size: 0.78rem }
dd { display: flex; flex-wrap: wrap; align-items: baseline; justify-content: space-between; margin: 0 }
b { color: var(--tone); font-size: 1.2rem; font-variant-numeric: tabular-nums; white-space: nowrap }

.bar { position: relative; width: 100%; height: 5px; margin-top: 5px; border-radius: 3px; background: var(--border) }
.level { height: 100%; border-radius: 3px; background: var(--tone) }
.limit { position: absolute; top: -3px; width: 2px; height: 11px; background: white }

@container (max-width: 780px) {
  .gauge { padding: 5px 8px 9px }
  b { width: 100%; font-size: 0.95rem }
  dt, small { font-size: 0.7rem }
}

@media (forced-colors: active) {
  .bar { outline: 1px solid CanvasText }
  .level { background: CanvasText }
  .good .level { background: Highlight }
  .limit { top: -4px; height: 13px; outline: 1px solid Canvas; background: CanvasText }
}
