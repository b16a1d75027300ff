@import "stet/look";
@palette { color: #e8a33d; gray: warm }

/* ## How each part looks. Where it goes, in each kind of window, is in the second half. */

:root { --font-heading: "Iowan Old Style", "Palatino Linotype", Palatino, Georgia, serif; --radius: 0.6rem; }
html, body { height: 100%; overflow: hidden; background: #0b1614; }
canvas { position: fixed; inset: 0; width: 100%; height: 100%; max-width: none; touch-action: none; }

.panel {
  padding: 0.75rem 1rem;
  border: 1px solid #ffffff1c;
  border-radius: 0.9rem;
  color: #f3ead9;
  background: #0b1412d4;
  box-shadow: 0 0.4rem 1.6rem #0005;
}
.panel button[aria-pressed="true"] { color: #24160a; background: #f0b356; }
canvas.over-log { cursor: pointer; }

/* Touches pass through the dock to the forest, except on its buttons. */
.dock { pointer-events: none; }
.dock .panel, .undo { pointer-events: auto; }
.dock .row + .row { border-left: 1px solid #ffffff24; }
.hint { margin: 0; text-align: center; color: #f3ead9; padding: 0.15rem 0.75rem; border-radius: 0.8rem; background: #0b1412b0; }

/* The panels only tell, so touches pass through them too. */
.masthead, .tree-card, .caption { pointer-events: none; font-variant-numeric: tabular-nums; }
:is(.masthead, .caption) button { pointer-events: auto; }
:is(.masthead, .tree-card, .caption) :is(h1, h2, p, dl, dd) { margin: 0; }
h1, h2 { font-family: var(--font-heading); font-weight: 500; letter-spacing: 0; }
h1 { font-size: 1.35rem; }
.tally span + span::before { content: "·"; margin: 0 0.5em; opacity: 0.5; }
.resin { --tone: #ffe28a; }
.invitation { --tone: #ffa63d; }
.crowding { --tone: #8f9bff; }
.legend { display: flex; gap: 1rem; }
.legend span { color: var(--tone); }
.legend span::before {
  content: "";
  display: inline-block;
  width: 0.55em;
  height: 0.55em;
  margin-right: 0.45em;
  border-radius: 50%;
  background: var(--tone);
  box-shadow: 0 0 0.5em var(--tone);
}

.tree-card h2 { font-size: 1.05rem; padding-bottom: 0.25rem; }
.tree-card dl { display: block; }
.tree-card dl > div, .tree-card dd { display: flex; justify-content: space-between; align-items: center; }
.tree-card dd:has(.bar) { width: 8.5rem; }
.tree-card p { padding-top: 0.25rem; color: #f0b356; }
.bar { width: 5.5rem; height: 0.35rem; border-radius: 1rem; overflow: hidden; background: #ffffff1c; }
.bar span { display: block; height: 100%; background: var(--tone); }

/* The record hides what's behind it, so it lets no touch through. */
.record { font-size: 0.8rem; font-variant-numeric: tabular-nums; background: #0d1715; }
.record :is(h2, h3, dl, dd) { margin: 0; }
.record h2 { grid-column: 1 / -1; font-size: 1.05rem; }
.record :is(h3, dt) { font-size: inherit; }
.record dl { display: block; }
.record dl > div { display: flex; justify-content: space-between; gap: 0.4rem; }
/* What's above this line adds up to what's below it. */
.record .fates { border-top: 1px solid #ffffff38; }

.tree-line { --tone: #7fd69a; }
.beetle-line { --tone: #ffa63d; }
.chart { grid-column: 1 / -1; display: grid; grid-template-columns: 1.6rem 1fr 2.2rem; gap: 0.15rem 0.4rem; margin: 0; --drought: #e0c07030; }
.chart :is(p, figcaption) { display: flex; justify-content: space-between; margin: 0; font-size: 0.72rem; color: inherit; }
.chart figcaption { grid-column: 1 / -1; padding-bottom: 0.3rem; }
.chart :is(figcaption, .scale) span { color: var(--tone); }
.chart .scale { flex-direction: column; margin-block: -0.5em; line-height: 1; }
.chart .scale.tree-line { text-align: right; }
.chart :is(.times, .key) { grid-column: 2; }
.chart .key { justify-content: center; gap: 1rem; }
.chart .key span::before { content: ""; display: inline-block; margin-right: 0.4em; }
.chart .drought::before { width: 1.2em; height: 0.75em; background: var(--drought); }
.chart .stripping::before { width: 5px; height: 5px; border-radius: 50%; vertical-align: middle; background: #fff; }
.chart svg { width: 100%; height: 5.5rem; overflow: visible; border-bottom: 1px solid #ffffff38; background: #ffffff0a; }
.chart rect { fill: var(--drought); }
.chart :is(polyline, path) { fill: none; stroke: var(--tone, #fff); stroke-width: 1.5; stroke-linejoin: round; vector-effect: non-scaling-stroke; }
.chart .dot { stroke-width: 5; stroke-linecap: round; }

/* The ring that the keys aim, which is light on dark so that it shows on both floor and wood. */
.sight {
  position: fixed;
  width: 1.25rem;
  height: 1.25rem;
  translate: -50% -50%;
  border: 2px solid #fff;
  border-radius: 50%;
  box-shadow: 0 0 0 2px #0b1412, inset 0 0 0 1px #0b1412;
  pointer-events: none;
}

.guide { width: min(38rem, 100vw - 1rem); max-width: none; padding-bottom: 0; }
/* Its buttons stay in view while its words scroll, and no notice lies over them. */
.guide footer { position: sticky; bottom: 0; padding-block: 0.75rem; border-top: 1px solid #ffffff1c; background: inherit; }
:root:has(.guide) .toast { display: none; }
.guide h2 { outline: none; }
.guide p { color: inherit; }
.guide dl { display: grid; grid-template-columns: repeat(auto-fill, minmax(10.5rem, 1fr)); column-gap: 1.25rem; }
.guide b { color: var(--tone); font-weight: 600; }

/* ## Where each part goes */

/* The masthead is at the top and the dock at the foot. The rest keep clear of them by these sizes. */
:root {
  --edge: 0.75rem;

  /* Stet's look sets how high these two buttons are, so a change here only moves what's round them. */
  --mouse-button: 2rem;
  --finger-button: 44px;
  /* This is one of the dock's, when its label is under its icon. */
  --stacked-button: 2.9rem;

  /* At its tallest the masthead holds two finger buttons, with this inset above and below them. */
  --masthead-height: 6rem;
  --masthead-inset: 3px;
  --below-masthead: calc(var(--edge) + var(--masthead-height) + 0.25rem);

  /* The dock is two buttons high, and the last figure is for its padding, its gap and some room to spare.
     A flat dock goes by a mouse's buttons, so with a finger's a long record can reach its hint. */
  --above-flat-dock: calc(var(--edge) + 2 * var(--mouse-button) + 1.75rem);
  --above-stacked-dock: calc(var(--edge) + 2 * var(--stacked-button) + 1.45rem);
}

.masthead, .tree-card, .caption { position: fixed; top: var(--edge); }
.masthead { left: var(--edge); padding-right: 3.4rem; }
.masthead button { position: absolute; top: 0.55rem; right: 0.55rem; }
.masthead .record-button { top: auto; bottom: 0.4rem; }
.tree-card { right: var(--edge); width: 17rem; }

/* An open log's caption takes the masthead's place. */
.caption { inset-inline: 0; width: fit-content; margin-inline: auto; padding-block: 0.4rem; text-align: center; }
.caption h1 { padding-inline: 2.25rem; }
.caption button { position: absolute; top: 0.25rem; right: 0.35rem; height: 1.7rem; min-height: 0; padding-block: 0; }

.record {
  --foot: var(--above-flat-dock);
  position: fixed;
  top: var(--below-masthead);
  left: var(--edge);
  display: grid;
  grid-template-columns: 5fr 6fr;
  gap: 0.35rem 1rem;
  width: 23rem;
  max-height: calc(100dvh - var(--below-masthead) - var(--foot));
  overflow-y: auto;
}

.dock { position: fixed; inset: auto 0.5rem var(--edge); display: grid; justify-items: center; gap: 0.4rem; }
.dock .panel { padding: 0.3rem; }
.dock .row { gap: 0.15rem; flex-wrap: nowrap; }
.dock .row + .row { margin-left: 0.25rem; padding-left: 0.4rem; }
/* The dock grows upward, so a button beside the hint moves none of those below. */
.hint-line { display: flex; align-items: end; gap: 0.4rem; }
.undo { flex: none; }

.toasts { --toasts-inset: auto 1rem var(--above-stacked-dock) auto; }
.no-gpu { position: fixed; inset: 40% 0 auto; margin: auto; width: fit-content; }

/* With a finger, the masthead's two buttons fill its height, one above the other. */
@media (pointer: coarse) {
  .masthead { min-height: var(--masthead-height); }
  .masthead button { top: var(--masthead-inset); }
  .masthead .record-button { top: calc(var(--masthead-inset) + var(--finger-button)); bottom: auto; }
}

/* Where the dock wouldn't fit, its labels go under their icons. A finger's buttons need that sooner. */
@media (max-width: 640px), (pointer: coarse) and (max-width: 760px) {
  .dock button { flex-direction: column; gap: 0; height: var(--stacked-button); min-width: 2.75rem; padding: 0 0.25rem; font-size: 0.7rem; }
}

/* In a narrow window the masthead spans the top, a tree's card goes below it, and the record sits on the dock. */
@media (max-width: 640px) {
  .masthead { right: var(--edge); padding-block: 0.5rem; }
  .tree-card { top: var(--below-masthead); width: 15.5rem; font-size: 0.8rem; }
  .caption { padding-inline: 0.6rem; }
  .caption .tally { font-size: 0.75rem; }
  .caption .tally span + span::before { margin: 0 0.3em; }
  .record { --foot: var(--above-stacked-dock); inset: auto 0.5rem var(--foot); width: auto; padding: 0.5rem 0.75rem; font-size: 0.75rem; }
  .dock button { min-width: 0; }
  .dock button.icon { width: 1.85rem; padding: 0; }
  .dock .row + .row { margin-left: 0.05rem; padding-left: 0.2rem; }
}

/* In a low window the chart goes beside the counts, if that leaves room for a tree's card. */
@media (min-width: 1000px) and (max-height: 620px) {
  .record { grid-template-columns: 5fr 6fr 9fr; width: 42rem; }
  .chart { grid-column: 3; align-self: start; }
}

/* In a low window only the newest notice shows, since a stack would reach the buttons at the top. */
@media (max-height: 460px) {
  .toast ~ .toast { display: none; }
}
