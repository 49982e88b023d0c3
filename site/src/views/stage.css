.stage { display: grid; background: #060917 }
canvas { grid-area: 1 / 1; width: 100%; height: auto }
#action { cursor: crosshair; touch-action: none; user-select: none }

/* A finger on the picture can't scroll, so it takes no more than 70% of the window's height. */
@media (width < 560px), (width <= 760px) and (height > 600px) {
  canvas { max-width: 105svh; margin-inline: auto }
}
