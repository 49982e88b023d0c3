@import "stet/look";

@palette { color: #ffc857; gray: cool }

.stage { display: grid; max-width: 960px }
.stage canvas { grid-area: 1 / 1; width: 100%; height: auto }
