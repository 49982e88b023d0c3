nav { display: flex; gap: 4px }

nav button {
  display: grid;
  flex: 1;
  justify-items: center;
  gap: 1px;
  min-width: 0;
  padding: 3px 6px 6px;
  border: 1px solid var(--border);
  border-radius: 9px;
  background: var(--card);
}

nav button:hover { border-color: var(--muted-foreground) }
nav button[aria-pressed=true] { border-color: var(--amber); background: #ffc8571c }

.stars { --size: 10px; display: flex; gap: 1px; color: #3b4777 }
.stars :global(svg) { display: block; width: var(--size); height: var(--size); fill: currentColor }
.earned { color: var(--amber) }

.report {
  --tone: var(--red);
  display: grid;
  justify-items: center;
  gap: 10px;
  padding: 16px;
  border: 1px solid color-mix(in srgb, var(--tone) 45%, transparent);
  border-radius: 12px;
  background: color-mix(in srgb, var(--tone) 7%, var(--well));
  text-align: center;
}

.report.won { --tone: var(--green) }
.report h3 { color: var(--tone); font-size: 1.25rem }
.report button { width: 100%; height: 46px; font-size: 1rem; font-weight: 650 }
.report .stars { --size: 36px; gap: 6px }

@media (prefers-reduced-motion: no-preference) {
  .report .earned { animation: pop 0.45s ease-out backwards }
  .report .earned:nth-child(2) { animation-delay: 0.15s }
  .report .earned:nth-child(3) { animation-delay: 0.3s }
}

@keyframes pop {
  from { scale: 0; rotate: -90deg }
  70% { scale: 1.25 }
}

@media (forced-colors: active) {
  nav button[aria-pressed=true] { border-color: Highlight; background: Highlight }
  .stars, .earned { color: inherit }
  .stars > :not(.earned) :global(svg) { fill: none }
}
