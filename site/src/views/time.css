.timeline { container-type: inline-size }
.heading { display: flex; align-items: center; gap: 4px; white-space: nowrap }
.heading :global(.reading) { flex: 1 }

.scale { position: relative; display: flex; flex: 1 }

/* A finger that strays up or down goes on moving Time, and doesn't scroll the picture away. */
input { position: relative; height: 28px; margin: 0; touch-action: none }

/* The middle of the thumb stops half a thumb short of each end. A mark is taller than the thumb. */
.marks { position: absolute; inset: 1px 8px }
.mark { position: absolute; width: 3px; height: 100%; border-radius: 2px; background: var(--amber); translate: -50% }
.mark.ahead { background: var(--blue) }
.mark.skipped { width: 7px; border: 2px solid var(--red); background: none }

@container (max-width: 520px) {
  .heading { font-size: 0.8rem }
  .heading button { gap: 2px; padding-inline: 3px; font-size: 0.72rem }
}

@container (max-width: 400px) {
  .heading button :global(svg) { display: none }
}

/* The labels take two lines, since a second row would push the other controls down. */
@container (max-width: 330px) {
  .heading button { width: min-content; padding-inline: 5px; line-height: 1; white-space: normal }
}

/* A theme has few colors, so a mark is solid once it's made, striped while ahead and hollow if skipped. */
@media (forced-colors: active) {
  .mark { forced-color-adjust: none; width: 5px; background: CanvasText }
  .mark.ahead { background: repeating-linear-gradient(Highlight 0 3px, transparent 0 5.75px) }
  .mark.skipped { border-color: CanvasText }
}
