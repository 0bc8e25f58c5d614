@import "stet/look";

@palette { color: #ffb454; gray: cool }

.stage { position: relative; aspect-ratio: 120 / 75 }
.stage canvas { position: absolute; inset: 0; width: 100%; height: 100%; border-radius: 14px }
#web { touch-action: none; user-select: none }
#web.grabbable { cursor: pointer }
