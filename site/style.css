@import "stet/look";
@palette { color: #fbb829; gray: cool }

html, body { height: 100%; margin: 0; overflow: hidden; background: #0e0f1a; }
main { display: grid; grid-template: minmax(0, 1fr) auto / minmax(0, 1fr); height: 100dvh; }

.stage { position: relative; overflow: hidden; user-select: none; }
canvas { position: absolute; inset: 0; width: 100%; height: 100%; touch-action: none; cursor: crosshair; }
.notice { position: absolute; inset: 40% 1rem auto; text-align: center; }
hgroup { position: absolute; top: 1rem; left: max(1rem, 5.2%); right: 1rem; pointer-events: none; text-shadow: 0 1px 6px #0e0f1a; }
hgroup h1 { margin: 0; font: 500 clamp(1.25rem, 2.2vw, 1.9rem)/1.2 Georgia, "Iowan Old Style", serif; color: #f4ead5; }
hgroup p { margin: 0.3rem 0 0; font-size: 0.9rem; color: #b4b6cf; }

.dock { display: grid; gap: 0.55rem; padding: 0.7rem max(0.75rem, 3.6%); background: #12131f; color: #e6e3ee; }
.controls, .tally { display: flex; flex-wrap: wrap; align-items: center; gap: 0.5rem 1rem; }

.tally { font-size: 0.82rem; font-variant-numeric: tabular-nums; }
.total { margin: 0 0 0 auto; color: #a3a5bd; }
.total strong { color: #f4ead5; }
