@import "stet/look";

@palette { color: #2b83c6 }

:root {
  --font-heading: "Iowan Old Style", "Palatino Linotype", Palatino, Georgia, "Liberation Serif", serif;
  --radius: 10px;
  --night: #142433;
  --paper: #fbf6e9;
  --ink: #22303c;
  --pencil: #6b6252;
  --rule: #e3d9c0;
  --gold: #f5bd3a;
  background: var(--night);
}

body { background: var(--night) }

.snowy { --tint: #cfe9ff; --shade: #7fb6e6; --mark: #17629c }
.mild { --tint: #dcf0c8; --shade: #94bd72; --mark: #3d6b22 }
.warm { --tint: #ffdfae; --shade: #e5a04f; --mark: #a34a08 }

/* The frame fills the window, with the map on the left and the notebook on the right. */
.game {
  display: grid;
  grid-template-rows: auto minmax(0, 1fr);
  gap: 10px;
  height: 100dvh;
  min-height: 22rem;
  max-width: 130rem;
  margin: auto;
  padding: 10px 18px 16px;
  background: var(--night);
  color: #e8f1f8;
}

.game > header { display: flex; align-items: center; gap: 4px; min-height: 36px }

.game > header [aria-pressed]:not(:hover) { background: none; color: inherit }

h1 { display: flex; align-items: center; gap: 10px; margin: 0 auto 0 0; font-size: 1.4rem }
h1 svg { width: 26px; height: 26px; color: #8fd0ee }

.game > main {
  display: grid;
  grid-template:
    "stage brief" auto
    "stage notebook" minmax(0, 1fr)
    "timeline notebook" auto
    "notice notebook" auto
    "controls notebook" auto
    / minmax(0, 1fr) clamp(15rem, 23vw, 21rem);
  column-gap: 16px;
  padding: 0;
}

/* The map is as large as its shape allows, and the land round it fills the rest of the stage. */
.stage {
  grid-area: stage;
  display: grid;
  place-items: center;
  overflow: clip;
  border-radius: 12px;
  container-type: size;
}

.map {
  --across: 1080;
  --down: 680;
  --unit: min(100cqw / var(--across), 100cqh / var(--down));
  position: relative;
  width: calc(var(--across) * var(--unit));
  height: calc(var(--down) * var(--unit));
}

.map canvas {
  --bleed: calc(160 * var(--unit));
  position: absolute;
  inset: calc(-1 * var(--bleed));
  width: calc(100% + 2 * var(--bleed));
  max-width: none;
  height: calc(100% + 2 * var(--bleed));
}

/* The timeline has a fixed height, with room for a scroll bar, so that nothing moves as it grows. */
.timeline { grid-area: timeline; display: flex; gap: 3px; height: calc(2rem + 10px) }
.timeline > button { flex: none; height: 2rem; min-height: 0; margin-top: 4px }
.timeline button { border-radius: 6px; touch-action: manipulation }
.timeline ol { display: flex; flex: 1; gap: 3px; margin: 0; padding: 4px 3px 0; overflow: auto hidden; list-style: none }

/* An ordinary scroll bar would cover the centuries. The look's color for it would bring that back. */
.timeline ol { scrollbar-width: thin }

@supports selector(::-webkit-scrollbar-thumb) {
  .timeline ol { scrollbar-color: auto; scrollbar-width: auto }
}

.timeline ol::-webkit-scrollbar { height: 5px }
.timeline ol::-webkit-scrollbar-thumb { border-radius: 3px; background: #7890a5 }
.timeline li { flex: none; min-width: 1.625rem; height: 2rem; margin: 0; border-radius: 6px }
.timeline .unused { border: 1px dashed #5b7286 }

/* The century that a hint names waits at the edge, where it would have scrolled out of view. */
.timeline .hinted { position: sticky; inset-inline: 0; box-shadow: 0 0 0 3px var(--gold) }

.timeline li button {
  display: grid;
  place-content: center;
  justify-items: center;
  gap: 1px;
  width: 100%;
  height: 100%;
  min-height: 0;
  background: var(--tint);
  color: var(--mark);
  font: 700 0.65rem / 1 var(--font-sans);
}

.timeline svg { width: 0.95rem; height: 0.95rem }
.timeline .now { padding: 0 7px; box-shadow: inset 0 0 0 1px #5b7286; font-size: 0.8rem; font-weight: 600 }
.timeline > .ghost { flex-direction: column; gap: 1px; padding: 0 3px; font-size: 0.65rem; line-height: 1 }
.timeline button[aria-current="true"] { background: var(--mark, #17629c); box-shadow: inset 0 0 0 2px white; color: white }
.timeline button:focus-visible { outline-offset: 0 }

.controls {
  grid-area: controls;
  display: flex;
  align-items: center;
  justify-content: center;
  gap: 8px 16px;
}

.centuries { display: grid; flex: 1; grid-template-columns: repeat(3, 1fr); gap: 10px; max-width: 44rem }

button.century {
  position: relative;
  display: grid;
  grid-template-columns: auto 1fr;
  align-content: center;
  align-items: center;
  gap: 0 10px;
  height: 66px;
  padding: 0 12px;
  border-radius: 12px;
  background: var(--tint);
  box-shadow: 0 4px 0 var(--shade);
  color: var(--ink);
  text-align: start;
  touch-action: manipulation;
  transition: translate 80ms, box-shadow 80ms, filter 120ms;
}

button.century:hover { filter: brightness(1.06) }
button.century:active { translate: 0 3px; box-shadow: 0 1px 0 var(--shade) }
button.century.hinted { box-shadow: 0 4px 0 var(--shade), 0 2px 0 6px var(--gold) }
.century svg { grid-row: span 2; width: 32px; height: 32px; color: var(--mark) }
.century strong { font: 700 1.25rem / 1.15 var(--font-heading) }
.century small { color: var(--mark); font-size: 0.78rem; white-space: nowrap }

.century kbd {
  position: absolute;
  inset: 6px 6px auto auto;
  border: 0;
  background: #fff9;
  box-shadow: none;
  color: var(--mark);
}

.tools { display: flex }

.tools button {
  flex-direction: column;
  gap: 3px;
  height: 58px;
  padding: 0 10px;
  font-size: 0.75rem;
  touch-action: manipulation;
}

.tools svg { width: 20px; height: 20px }

.brief, .notebook { padding: 0 18px; background: var(--paper); color: var(--ink) }
.brief { grid-area: brief; padding-top: 16px; border-radius: 12px 12px 0 0 }
.brief h2 { margin: 0 0 6px; font: 700 1.6rem / 1.15 var(--font-heading) }
.brief p { margin: 0 0 12px; font-size: 0.92rem; line-height: 1.4 }
.notebook { grid-area: notebook; overflow-y: auto; border-radius: 0 0 12px 12px }
.notebook section { padding: 11px 0 12px; border-top: 1px solid var(--rule) }
.notebook :is(ul, ol, dl, li) { margin: 0; padding: 0; list-style: none }

.notebook h3, .brief .eyebrow {
  display: flex;
  justify-content: space-between;
  margin: 0 0 7px;
  color: var(--pencil);
  font: 600 0.7rem / 1.3 var(--font-sans);
  letter-spacing: 0.07em;
  text-transform: uppercase;
}

.notebook h3:last-child { margin: 0 }
.brief .eyebrow { margin-bottom: 2px }
.pocket-tally { display: none; font-weight: 600; white-space: nowrap }
.tally { color: var(--ink); font-size: 0.8rem; letter-spacing: 0; text-transform: none }

.rocks { display: grid; gap: 7px }
.rocks li { display: grid; grid-template-columns: auto 1fr; gap: 0 10px; line-height: 1.25 }
.rocks small { color: var(--pencil) }
.rocks .delivered small { color: #2c6e1f }
.rocks .stranded small { color: #b3261e; font-weight: 600 }

.specimen {
  display: grid;
  grid-row: span 2;
  place-items: center;
  width: 34px;
  height: 34px;
  background-image: linear-gradient(135deg, #fff5 22%, transparent 22% 72%, #0003 72%);
  clip-path: polygon(32% 3%, 76% 6%, 100% 44%, 88% 86%, 46% 100%, 6% 80%, 0 34%);
  color: white;
  font-weight: 700;
}

.notebook .routes + .routes { margin-top: 8px }
.notebook .routes li { display: flex; align-items: baseline; gap: 6px; padding: 2px 8px; font-size: 0.85rem }
.routes span { margin-right: auto; white-space: nowrap }
.routes small { color: inherit; font-size: 0.72rem }
.routes b { white-space: nowrap }
.routes .taken { border-radius: 6px; background: #17629c; color: white }

.ledger { display: flex; justify-content: space-between; text-align: center }
.ledger dt { color: var(--pencil); font-size: 0.75rem }
.ledger dd { margin: 0; font: 700 1.2rem / 1.2 var(--font-heading) }

.stars { display: inline-flex; gap: 1px }
.stars svg { width: 1.1em; height: 1.1em; color: #c4b896 }
.stars .earned { color: #b9830a; fill: var(--gold) }

dialog.folio { width: min(56rem, 100vw - 20px); max-width: none; background: var(--paper); color: var(--ink) }
.folio > header { display: flex; flex-direction: row; align-items: center; gap: 14px }
.folio > header h2 { margin: 0 auto 0 0; font: 700 1.6rem var(--font-heading) }
.earned-stars { margin: 0; color: var(--pencil) }

.valleys { display: grid; grid-template-columns: repeat(auto-fill, minmax(min(11.5rem, 44%), 1fr)); gap: 8px }

button.valley {
  display: grid;
  grid-template-columns: minmax(0, 1fr);
  align-content: start;
  gap: 3px;
  padding: 6px;
  border-radius: 12px;
  font-size: 0.85rem;
  text-align: start;
}

button.valley:hover { background: #efe6cf }
button.valley[aria-current="true"] { background: #dcebf5; box-shadow: inset 0 0 0 2px #17629c }
.record { display: flex; flex-wrap: wrap; align-items: center; justify-content: space-between; color: var(--pencil) }
.record .used { flex-basis: 100%; order: 1; color: #17629c; font-weight: 700 }

.valley .sketch { width: 100%; height: auto; border-radius: 8px; background: linear-gradient(100deg, #8390b3, #6f8a80 45%, #5c9160) }
.sketch line { stroke: #d9d2b2; stroke-width: 44; stroke-linecap: round }
.sketch line.icy { stroke: #eaf7ff; stroke-width: 72 }
.sketch .meadow { stroke: white; stroke-width: 10 }

.triumph {
  display: flex;
  flex: 1;
  align-items: center;
  gap: 14px;
  max-width: 44rem;
  height: 66px;
  padding: 0 14px;
  border-radius: 12px;
  background: var(--paper);
  color: var(--ink);
  container-type: inline-size;
}

.triumph .stars { font-size: 1.7rem }
.triumph div { display: grid; flex: 1 }
.triumph strong { font: 700 1.25rem / 1.15 var(--font-heading) }
.triumph small { color: var(--pencil) }

/* Messages have a strip of their own, which an unseen copy of the longest holds open. */
.notice { grid-area: notice; display: grid; place-items: center; padding: 0 0 6px; font-size: 0.92rem }
.notice::before { content: attr(data-longest); visibility: hidden }

.notice::before, .notice p {
  grid-area: 1 / 1;
  margin: 0;
  padding: 1px 8px;
  border: 2px solid var(--gold);
  border-radius: 8px;
  line-height: 1.3;
  text-align: center;
}

.notice .by-hand { display: flex; gap: 8px; width: min(100%, 44rem) }
.by-hand label { flex: none; font: inherit }
.by-hand input { flex: 1; width: 0; min-width: 0; height: 1.3em; min-height: 0; padding: 0; border: 0; border-radius: 0; font: inherit }

@keyframes arrive {
  from { opacity: 0; scale: 0.3 }
}

@media (prefers-reduced-motion: no-preference) {
  .triumph .earned { animation: arrive 400ms cubic-bezier(0.3, 1.8, 0.6, 1) backwards }
  .triumph .earned:nth-child(2) { animation-delay: 160ms }
  .triumph .earned:nth-child(3) { animation-delay: 320ms }
}

.folio > .uncharted {
  display: flex;
  flex-wrap: wrap;
  align-items: center;
  gap: 8px;
  margin-top: 10px;
  padding-top: 12px;
  border-top: 1px solid var(--rule);
}

.uncharted p { display: grid; flex: 1 1 14rem; margin: 0 }
.uncharted small { color: var(--pencil) }
.uncharted + .valleys { margin-top: 8px }
.pager { display: flex; justify-content: center; gap: 6px; margin-top: 8px }
.pager select { width: auto; min-width: 0 }

.help p { margin: 0; line-height: 1.45 }
.help h3 { margin: 0; font: 700 1.15rem var(--font-heading) }
.climates, .rules { display: grid; grid-template-columns: repeat(auto-fit, minmax(13rem, 1fr)); margin: 14px 0 }
.climates { gap: 10px; padding: 0; list-style: none }
.climates li { margin: 0; padding: 10px 12px; border-radius: 10px; background: var(--tint); font-size: 0.88rem }
.climates strong { display: flex; align-items: center; gap: 6px; color: var(--mark); font: 700 1.1rem / 1.6 var(--font-heading) }
.rules { gap: 14px 26px; font-size: 0.88rem }
.rules section { display: grid; align-content: start; gap: 7px }
.rules .keys { grid-row: span 3 }

@media (hover: none) {
  .century kbd, .rules .keys { display: none }
}

@media (min-width: 100rem) and (min-height: 54rem) {
  html { font-size: 120% }
}

/* On a small screen the buttons lose their icons, to leave room for their words. */
@media (max-width: 68rem) {
  .game { min-height: 21rem }
  button.century { grid-template-columns: 1fr; height: 54px; padding: 0 4px; text-align: center }
  .century svg, .century kbd { display: none }
  .triumph { gap: 8px; height: 54px; padding: 0 8px }
  .triumph .stars { font-size: 1rem }
  .triumph strong { font-size: 0.95rem }
  .triumph button svg { display: none }
  .tools button { height: 48px; padding: 0 6px }
  .notice { font-size: 0.8rem }
}

/* In a narrow window the buttons need all of its width, so the notebook stops above them. */
@media (max-width: 52rem) {
  .game > main { grid-template-areas: "stage brief" "stage notebook" "timeline notebook" "notice notice" "controls controls" }
}

/* On a phone that's on its side, the margins and the brief give way to the map. */
@media (max-height: 30rem) {
  .game { gap: 2px; padding-block: 2px 10px }
  .brief { padding-top: 10px }
  .brief h2 { font-size: 1.1rem }
  .brief p { font-size: 0.8rem; line-height: 1.3 }
  .brief .pocket-tally { display: block; float: right; margin: -1.1rem 0 0 }
}

/* On an upright or very narrow screen the valley flows downward, and the notebook comes last. */
@media (orientation: portrait), (max-width: 35rem) {
  .game { height: auto; gap: 2px; padding: 2px 10px 14px }
  h1 { gap: 6px; font-size: 1rem }
  .game > header { gap: 0 }
  .game > header > button { padding-inline: 10px }
  .game > main { display: flex; flex-direction: column; min-width: 0 }

  /* However far the page is scrolled, the buttons are never seen without the timeline. */
  .timeline { position: sticky; top: 0; z-index: 1; background: var(--night) }

  /* The stage is no wider than the land that's painted, so that it keeps its round corners. */
  .stage {
    --height: max(16rem, min(100svh - 20.25rem, (100vw - 20px) * 1080 / 680));
    align-self: center;
    width: min(100%, var(--height) * 1000 / 1080);
    height: var(--height);
  }

  .map { --across: 680; --down: 1080 }
  .brief { margin-bottom: 6px; padding: 8px 12px 0; border-radius: 12px }
  .brief h2 { display: inline; font-size: 1.1rem }
  .brief .eyebrow { display: none }

  /* The count has a fixed width, or another digit could wrap the title and move the map. */
  .brief .pocket-tally { display: flex; justify-content: end; float: right; width: 6.5rem; margin: 2px 0 0 }
  .brief p { margin-bottom: 8px; font-size: 0.8rem; line-height: 1.3 }
  .notebook { border-radius: 12px }
  .notebook section:first-child { border: 0 }
  .controls { flex-direction: column; align-items: stretch; gap: 4px; padding-bottom: 6px }
  .centuries, .triumph { flex: none; gap: 8px; max-width: none }
  .tools { justify-content: space-around }
  .tools button { flex-direction: row; gap: 5px; height: 40px }
}

/* The result has to fit in the century buttons' place, so that looking back moves nothing. That
   place can be narrow in a wide window too, so the words go by the width of their own card. */
@media (max-width: 23rem) {
  .triumph { gap: 6px; padding: 0 6px }
}

@container (max-width: 22rem) {
  .triumph :is(.stars, small) { font-size: 0.7rem }
  .triumph strong { font-size: 0.85rem }
  .triumph button { width: min-content; padding: 0 8px; font-size: 0.8rem; line-height: 1.1; white-space: normal }
}

/* The title's icon gives way to the buttons, or a third line of title would push the map down. */
@media (max-width: 19.5rem) {
  h1 svg { display: none }
}
