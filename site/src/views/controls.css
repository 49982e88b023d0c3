.bag { display: grid; grid-auto-flow: column; grid-auto-columns: 1fr; gap: 6px }

.tool {
  display: grid;
  justify-items: center;
  gap: 0;
  padding: 6px 2px 8px;
  border: 1px solid var(--border);
  border-radius: 10px;
  background: var(--well);
  font-size: 0.8rem;
  line-height: 1.35;
  text-align: center;
  opacity: 1;
}

.tool svg { width: 42px; height: 42px; rotate: -25deg }
.tool small { color: var(--muted-foreground); font-size: 0.72rem }
.tool:enabled:hover { border-color: var(--muted-foreground) }
.tool:enabled[aria-pressed=true] { border-color: var(--amber); background: #ffc8571c }
.tool.flying { border-style: dashed }
.tool.flying svg { opacity: 0.45 }
.tool.flying small { color: var(--blue) }
.tool.lost svg { opacity: 0.25; filter: grayscale(1) }
.tool.lost small { color: var(--red) }

.sliders { display: grid; gap: 8px }
.slider { display: grid; grid-template-columns: 1fr auto; align-items: center }
.slider :global(.track) { grid-column: 1 / -1 }
.slider :global(.reading) { text-align: end }

.buttons { display: flex; gap: 6px }
.buttons button { flex: 1 1 auto; padding-inline: 8px }
.foot { margin-top: auto }
.main button { height: 46px; flex: 0 0 5.5rem }
.main .primary { flex: 1; font-size: 1rem; font-weight: 650 }

@media (forced-colors: active) {
  .tool:enabled[aria-pressed=true] { border-color: Highlight; background: Highlight }
  .tool[aria-pressed=true] small { color: inherit }
  .tool svg { stroke: currentColor }
}
