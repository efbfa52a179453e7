@import "stet/look";
@palette { color: #fbb829; gray: cool }

html, body { height: 100%; margin: 0; overflow: hidden; background: #0e0f1a; }
main { display: grid; grid-template: minmax(0, 1fr) auto / minmax(0, 1fr); height: 100dvh; }

.stage { position: relative; overflow: hidden; user-select: none; }
canvas { position: absolute; inset: 0; width: 100%; height: 100%; touch-action: none; cursor: crosshair; }
.notice { position: absolute; inset: 40% 1rem auto; text-align: center; }
