.stage { display: grid; background: #060917 }
canvas { grid-area: 1 / 1; width: 100%; height: auto }
#action { cursor: crosshair; touch-action: none; user-select: none }
