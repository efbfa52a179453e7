@import "stet/look";
@palette { color: #fbb829; gray: cool }

html, body { height: 100%; margin: 0; overflow: hidden; background: #0e0f1a; }
main { display: grid; grid-template: minmax(0, 1fr) auto / minmax(0, 1fr); height: 100dvh; }

.stage { position: relative; display: flex; flex-direction: column-reverse; overflow: hidden; user-select: none; container: stage / size; }
.picture { position: relative; flex: 1; overflow: hidden; container-type: size; }
canvas { position: absolute; inset: 0; width: 100%; height: 100%; touch-action: none; cursor: crosshair; }
.notice { position: absolute; inset: 40% 1rem auto; text-align: center; }
.pin { position: absolute; translate: -50% -50%; pointer-events: none; }

/* A number may lie over the sand, so it has its own ground and its own tick. */
.ruler { translate: -11px -50%; min-width: 22px; border-radius: 3px; background: #0e0f1acc; font-size: 11px; line-height: 14px; text-align: center; white-space: pre; color: #d5d6e6; }
.ruler small { padding-right: 3px; font-size: inherit; color: inherit; }
.ruler::after { content: ""; position: absolute; top: 50%; left: 100%; width: 5px; height: 1px; background: #d5d6e6; box-shadow: 0 0 0 1px #0e0f1a99; }

/* The keyboard's pointer shows only while the keyboard has the tank. */
.crosshair {
  display: none; position: absolute; translate: -50% -50%; pointer-events: none; width: 20px; height: 20px; filter: drop-shadow(0 0 1px #000) drop-shadow(0 0 1px #000);
  background: linear-gradient(#fff 0 0) center / 2px 100% no-repeat, linear-gradient(#fff 0 0) center / 100% 2px no-repeat;
}
.crosshair small { position: absolute; top: 100%; left: 50%; translate: -50% 0.3rem; white-space: nowrap; color: #f4ead5; }
canvas:focus-visible { outline-offset: -3px; }
canvas:focus-visible + .crosshair { display: block; }

.letter {
  display: flex; align-items: center; gap: 0.4rem; padding: 0.15rem 0.7rem; border: 1px solid #ffffff33; border-radius: 1rem;
  background: #12131fcc; color: #f4ead5; font-size: 1.1rem; font-weight: 700; transition: opacity 0.4s;
}
.letter small { font-weight: 400; }
.letter.aside { opacity: 0.35; }
.letter.chosen { border-color: #f4ead5; box-shadow: 0 0 0 1px #f4ead5; }

/* When all of a small tank is on show, the letters only clear each other, the craters and the ruler
   if they're small and raised, with any turns beneath them. */
@container (max-width: 40rem) or (max-height: 16rem) {
  .letter.overview { flex-wrap: wrap; justify-content: center; gap: 0 0.2rem; width: 2.5rem; padding: 0.15rem 0; border-radius: 0.6rem; font-size: 0.9rem; line-height: 1.1; translate: -50% -95%; }
  .letter.overview:not(:has(small)) { translate: -50% -110%; }
}

/* The heading stays between the tank's walls, whichever way the window limits the tank's size, and
   clear of the ruler. */
.stage > header {
  position: absolute; inset: 1rem max(1rem, 5.2%, 50% - 103cqh) auto max(62px, 5.2%, 50% - 103cqh); pointer-events: none;
  display: flex; flex-wrap: wrap; justify-content: space-between; align-items: start; gap: 0.6rem 2rem;
}
.caption { padding: 0.55rem 0.85rem; border: 1px solid #ffffff22; border-radius: 0.6rem; background: #12131fcc; color: #f4ead5; }
.caption strong { display: flex; align-items: center; gap: 0.45rem; }
.caption p { margin: 0.1rem 0 0; font-size: 0.85rem; color: #b4b6cf; font-variant-numeric: tabular-nums; }
.swatch { display: inline-block; flex: none; width: 0.85em; height: 0.85em; border-radius: 50%; box-shadow: 0 0 0 1px #ffffff33; }

hgroup { text-shadow: 0 1px 6px #0e0f1a; }
hgroup h1 { margin: 0; font: 500 clamp(1.25rem, 2.2vw, 1.9rem)/1.2 Georgia, "Iowan Old Style", serif; color: #f4ead5; }
hgroup p { margin: 0.3rem 0 0; font-size: 0.9rem; color: #b4b6cf; }
hgroup .refusal { width: fit-content; padding: 0.3rem 0.7rem; border-radius: 0.5rem; background: #6b1d14; color: #fff; text-shadow: none; }

/* Under Challenge and Set, the heading mustn't reach the letters or the sand. Where the air over
   them is low, a caption or a refusal takes the place of the title and the hint. */
@container stage (max-height: 31rem) or (min-aspect-ratio: 7/2) {
  .lettered > header:has(.caption, .refusal) :is(h1, .hint), .lettered > header:has(.caption) hgroup:not(:has(.refusal)) { display: none; }
}

/* Where it's lower still, or a wide view enlarges the rims, the heading has a strip above the picture.
   That's as high as its longest words, or a caption would move the grain that's being touched. */
@container stage (max-height: 22rem) or (min-aspect-ratio: 7/2) {
  .lettered > header { position: static; flex: none; min-height: 1.5rem; padding: 0 0.75rem; background: #12131f; }
  .lettered > header, .lettered hgroup, .lettered .caption { display: flex; flex-wrap: wrap; place-content: center; align-items: center; gap: 0 0.6rem; }
  .lettered > header :is(p, .caption) { margin: 0; padding-block: 0; border: 0; font-size: 0.8rem; }
  .lettered .caption { padding: 0; }
  .lettered h1 { font-size: 1rem; }
  .lettered .crosshair small { display: none; }
  @media (orientation: portrait) { .lettered > header { min-height: 3.75rem; } }
  @media (orientation: landscape) and (max-width: 48rem) { .lettered h1 { display: none; } }
}

.dock { display: grid; grid-template-columns: minmax(0, 1fr); gap: 0.55rem; padding: 0.7rem max(0.75rem, 3.6%); background: #12131f; color: #e6e3ee; }
/* However much the dock has to say, the tank keeps room for its letters. */
main:has(.lettered) { grid-template-rows: minmax(min(7.5rem, 40dvh), 1fr) auto; }
.lettered + .dock { overflow-y: auto; }
.controls, [role="tabpanel"] { display: flex; flex-wrap: wrap; align-items: center; gap: 0.5rem 1rem; }

[role="tablist"] { flex: none; margin: 0 0.75rem 0 0; }
[role="tabpanel"] { flex: 1 1 20rem; min-height: 2.5rem; margin: 0; padding: 0; }
.paints { display: flex; flex-wrap: wrap; gap: 0.3rem; }
.paints button { display: flex; padding: 3px; border: 2px solid transparent; border-radius: 50%; font-size: 1.7rem; }
.paints [aria-pressed="true"] { border-color: #f4ead5; }
.prompt { margin: 0; font-size: 1.05rem; color: #f4ead5; }
.progress { display: flex; align-items: center; gap: 0.4rem; margin-left: auto; color: #a3a5bd; }
.progress i { width: 1.2rem; height: 1.2rem; border-radius: 50%; background: #ffffff1c; color: #12131f; font: 700 0.8rem/1.2rem sans-serif; text-align: center; }
.progress .right { background: #22b39a; }
.progress .wrong { background: #ee5a40; }
.progress .right::after { content: "✓"; }
.progress .wrong::after { content: "×"; }
/* A long key scrolls by itself, so that its link and buttons stay in sight. */
.answers { flex: 1 1 18rem; max-height: calc(100dvh - 21rem); overflow-y: auto; }
.answers ul { display: flex; flex-wrap: wrap; gap: 0.1rem 1.2rem; margin: 0; padding: 0; list-style: none; }
.answers li { margin: 0; }
.share { display: flex; flex-wrap: wrap; align-items: center; gap: 0.3rem 0.5rem; }
.share:has(input) { flex: 1 1 16rem; }
.share input { flex: 1 1 9rem; width: 9rem; }
.actions { display: flex; flex-wrap: wrap; }

/* The tally's height depends only on the window, or painting would move the tank under the brush. */
.tally {
  display: grid; grid-template-columns: repeat(auto-fill, minmax(7.2rem, 1fr)); align-items: center;
  font-size: 0.82rem; font-variant-numeric: tabular-nums; white-space: nowrap;
}
.colors { display: contents; }
.colors > * { height: 1.75rem; min-height: 0; }
.colors button { justify-content: start; padding-block: 0; padding-inline: 0.4rem 0; font-size: inherit; }
.total { grid-column: span 3 / -1; margin: 0; text-align: right; color: #a3a5bd; }
.total strong { color: #f4ead5; }

/* On a small screen the dock gives up what room it can, and the colors scroll sideways. */
@media (max-width: 40rem), (max-height: 30rem) {
  hgroup p, .caption { font-size: 0.8rem; }
  .dock { gap: 0.3rem; padding-block: 0.4rem; }
  .controls, [role="tabpanel"], .tally { gap: 0.3rem 0.4rem; }
  .segmented button, .actions button { padding-inline: 0.45rem; font-size: 0.8rem; }
  .paints button { font-size: 1.5rem; }
  .prompt { min-width: 18rem; font-size: 0.95rem; }
  .answers { max-height: max(100dvh - 13.5rem, 2.5rem); font-size: 0.8rem; }
  .tally { display: flex; flex-wrap: wrap; justify-content: end; }
  .colors { display: flex; flex: 1 1 18rem; overflow-x: auto; scrollbar-width: none; }
  .colors button { flex: none; padding-inline: 0.55rem; }
  .total { width: 19.5rem; }
}
