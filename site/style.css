@import "stet/look";

@palette { color: #d9a441; gray: cool }

/* The canvas paints the bench in this color too. */
:root {
  --font-size: 14px;
  --font-heading: "Iowan Old Style", "Palatino Linotype", Palatino, Georgia, serif;
  color-scheme: dark;
}

html, body { margin: 0; background: #14171c; }

main {
  display: grid;
  grid-template: auto minmax(16rem, 1fr) / minmax(0, 1fr);
  height: 100dvh;
  background: #14171c;
}

header, main > footer, .captions {
  display: flex;
  flex-wrap: wrap;
  align-items: center;
  justify-content: space-between;
  gap: 0.5rem 1.5rem;
  padding-inline: 1.5rem;
}

header { padding-top: 0.8rem; }
main > footer { padding-block: 0.5rem 0.9rem; column-gap: 0.5rem; }

h1 { margin: 0; font-size: 1.55rem; font-weight: 500; line-height: 1.2; color: #f8f2e3; }
hgroup p, .captions p { margin: 0; color: var(--muted-foreground); }

.bench { position: relative; display: grid; place-items: center; }
canvas { position: absolute; inset: 0; width: 100%; height: 100%; touch-action: none; }

canvas:focus-visible { outline-offset: -2px; }

.keys { position: absolute; top: 0.3rem; margin: 0; padding: 0 0.5rem; background: #14171c; pointer-events: none; }
canvas:not(:focus-visible) + .keys { display: none; }

.latest { position: absolute; right: 1.5rem; bottom: 0; }

/* Their height mustn't depend on their words, or the plate would move in the middle of a stroke. */
.captions { position: relative; align-items: baseline; flex-wrap: nowrap; white-space: nowrap; }
.hint { max-width: 100%; overflow: hidden; text-overflow: ellipsis; }

.reading { display: flex; align-items: baseline; gap: 0 1rem; font-variant-numeric: tabular-nums; }
.reading strong { font: 500 1.15rem var(--font-heading); color: #f0c36d; }

/* The notices float in room that's always free, so that neither moves the plate. The pump's stands
   over the rhythm's name, in a margin that's kept for it. A refused save's has a top corner. */
.captions .reading { position: relative; margin-top: 1rem; }
.notice { position: absolute; font-size: 0.9rem; font-style: normal; line-height: 1rem; color: #ff9d85; white-space: nowrap; pointer-events: none; }
.notice.held_up { bottom: 100%; }
.notice.unsaved { top: 0; left: 1.5rem; }

/* Here the hint has the left corner. */
@media (700px < width <= 940px) {
  .notice.unsaved { left: auto; right: 1.5rem; }
}

/* On a phone they have one line between them. Either is centered alone, and if both show, they stand
   side by side in smaller type. The seam is left of the middle, since the save's words are longer. */
@media (max-width: 700px) {
  .captions { --seam: 48vw; --seam-gap: 0.6rem; }
  .notice.unsaved { left: auto; }
  .captions:not(:has(.notice:empty)) {
    .notice { font-size: inherit; }
    .notice.unsaved { left: var(--seam); }

    /* This is measured from the reading, whose middle is the screen's. */
    .notice.held_up { right: calc(50% + 50vw - var(--seam) + var(--seam-gap)); }
  }
}

.tools { display: flex; align-items: center; gap: 0.25rem; }

.dials { display: flex; align-items: center; gap: 0.6rem; }
.dials label { width: 7.5rem; gap: 0; }
.dials label.short { width: 5rem; margin-inline: 0.9rem; }
.dials span { display: flex; justify-content: space-between; white-space: nowrap; }
.dials output { color: var(--muted-foreground); font-variant-numeric: tabular-nums; }
.dials input { width: 100%; min-width: 0; margin: 0; }

/* A contrast theme has its own colors for a chosen button. */
@media not (forced-colors: active) {
  button[aria-pressed="true"], button[aria-expanded="true"] { color: #f0c36d; }
}

#survey-button { margin-right: 0.6rem; }
#survey-button[aria-expanded="true"] { background: var(--muted); }

/* Every row's height is set here, so that the plate stays put whatever the survey holds. */
.survey {
  --across: 61;
  --down: 1;
  --entry-height: 84px;
  --slab-height: calc(var(--down) * var(--entry-height) + 8px);
  display: grid;
  grid-template: "title words legend" 1.9rem "slab slab slab" var(--slab-height) / 17rem minmax(0, 1fr) auto;
  align-items: center;
  column-gap: 1rem;
  margin: 0.4rem 1.5rem 0;
  white-space: nowrap;
  font-variant-numeric: tabular-nums;
}

.survey h2 { grid-area: title; margin: 0; font: 500 1.15rem var(--font-heading); color: #f8f2e3; }

.words { grid-area: words; margin: 0; overflow: hidden; text-overflow: ellipsis; }

/* The entries stand on a slab of the plate's glass. */
.slab {
  grid-area: slab;
  align-self: stretch;
  display: grid;
  margin: 0;
  padding: 4px 12px;
  border-radius: 10px;
  background: linear-gradient(160deg, #16454f, #0f313b);
  box-shadow: inset 1px 1px 0 #2b7482, 2px 3px 6px #0008;
}

p.slab { place-items: center; color: #a9cdd1; }
div.slab { grid-template: repeat(var(--down), minmax(0, 1fr)) / repeat(var(--across), minmax(0, 1fr)); }

.entry { display: grid; grid-template: minmax(0, 1fr) 12px / minmax(0, 1fr); gap: 0; height: auto; min-height: 0; padding: 2px 0 0; border-radius: 5px; white-space: nowrap; opacity: 1; }
.entry:focus-visible { outline: 2px solid #f8f2e3; outline-offset: 0; z-index: 1; }
.entry[aria-disabled="false"] { cursor: pointer; }
.entry small { justify-self: center; margin-top: 2px; font-size: 10px; line-height: 12px; color: #a9cdd1; pointer-events: none; }
.entry[aria-current="true"] .sign { border-radius: 4px; background-color: #f0c36d22; outline: 1.5px solid #f0c36d; }

@media (hover: hover) { .entry:hover { background: #ffffff1c; } }

.sign { display: flex; flex-direction: column; align-items: center; justify-content: flex-end; height: 100%; border-bottom: 1px solid #2b7482; }
.sign i { flex: none; width: 16px; font: 700 10px/16px var(--font-sans); letter-spacing: -0.03em; text-align: center; color: #14171c; }
.sign .unfinished { width: 4px; height: 4px; margin-bottom: 6px; border-radius: 50%; background: #4f9aa6; }
.sign .too-few { font-size: 14px; color: #f8f2e3; }
.sign .short { width: 15px; border-radius: 3px 3px 0 0; background: linear-gradient(#8fe6c6, #3fc29a); }
.sign .long { border-radius: 50%; background: radial-gradient(circle at 35% 25%, #ffe9b0, #f5b52a 65%); }
.sign .stem { width: 2px; height: 3px; background: #d9a441; }

.sign .disorder {
  width: 10px;
  height: 100%;
  background: #b9a3f5;
  clip-path: polygon(0 0, 25% 0, 100% 16%, 25% 33%, 100% 50%, 25% 66%, 100% 83%, 25% 100%, 0 100%, 75% 83%, 0 66%, 75% 50%, 0 33%, 75% 16%);
}

.sign.held { background: repeating-linear-gradient(135deg, #ff9d8555 0 1.5px, transparent 1.5px 5px); border-bottom: 3px solid #ff9d85; }

.legend { grid-area: legend; display: flex; gap: 0.9rem; margin: 0; padding: 0; list-style: none; font-size: 0.85rem; color: var(--muted-foreground); }
.legend li { display: flex; align-items: center; gap: 0.3rem; margin: 0; }
.legend .sign { min-width: 12px; height: 15px; }
.legend .sign:not(.held) { border: 0; }
.legend .short, .legend .long { width: 11px; height: 11px; }

/* A contrast theme would take the signs' backgrounds away, so they're painted in its own colors.
   Only the dial's entry has a solid frame. */
@media (forced-colors: active) {
  .entry, .sign { forced-color-adjust: none; }
  .entry, .entry:hover { border: 0; background: none; }
  .entry:hover { outline: 1px dotted CanvasText; }
  .entry:focus-visible { outline: 2px dashed CanvasText; }
  .entry small { color: CanvasText; }
  .entry[aria-current="true"] .sign { background-color: transparent; outline: 3px solid Highlight; }

  .sign { border-color: CanvasText; }
  .sign i[class] { color: Canvas; background: CanvasText; }
  .sign i.too-few { color: CanvasText; background: Canvas; }
  .sign.held { background: repeating-linear-gradient(135deg, color-mix(in srgb, CanvasText 50%, Canvas) 0 1.5px, transparent 1.5px 5px); border-color: CanvasText; }

  /* With no color of its own, a thin zigzag would be lost in the hatching. */
  .held .disorder { clip-path: polygon(0 0, 50% 0, 100% 16%, 50% 33%, 100% 50%, 50% 66%, 100% 83%, 50% 100%, 0 100%, 50% 83%, 0 66%, 50% 50%, 0 33%, 50% 16%); }
}

dialog h2:focus { outline: none; }
dialog p { color: var(--foreground); }
dl.shortcuts { display: block; columns: 2; column-gap: 2rem; }

/* The entries wrap into rows, so that each is wide enough to read and to tap. */
@media (max-width: 1100px), (pointer: coarse) {
  .survey {
    --across: 31;
    --down: 2;
    --entry-height: 48px;
    grid-template: "title legend" 1.9rem "slab slab" var(--slab-height) "words words" 1.6rem / minmax(0, 1fr) auto;
  }
}

@media (max-width: 820px) {
  .survey { --across: 21; --down: 3; --entry-height: 42px; }
}

@media (max-width: 940px) {
  .captions { flex-direction: column; align-items: flex-start; }
}

@media (max-width: 700px) {
  header, main > footer, .captions { justify-content: center; gap: 0.4rem 0.75rem; padding-inline: 0.6rem; }
  header .segmented { max-width: 100%; overflow-x: auto; justify-content: flex-start; }
  .segmented button { flex: none; padding-inline: 0.4rem; font-size: 0.85rem; }
  h1 { font-size: 1.25rem; }
  hgroup p { display: none; }
  .captions { flex-direction: column-reverse; align-items: center; gap: 0; }
  .captions { font-size: min(0.85rem, 3.4vw); }
  .reading { flex-direction: column; align-items: center; }
  .tools { flex-wrap: wrap; justify-content: center; column-gap: 0; }
  #survey-button { margin-right: 0.4rem; padding-inline: 0.5rem; font-size: 0.85rem; }
  .dials { width: 100%; gap: 0.4rem; font-size: 0.75rem; }
  .dials button { padding-inline: 0.4rem; font-size: inherit; }
  .dials span { font-size: 0.75rem; }
  .dials label { flex: 3; width: auto; min-width: 0; }
  .dials label.short { flex: 2; width: auto; margin-inline: 0.2rem; }

  /* With the survey open, the plate and the tile stand side by side, and need less height. */
  main:has(.survey) { grid-template-rows: auto minmax(11rem, 1fr); }

  .survey {
    --across: 13;
    --down: 5;
    --entry-height: 37px;
    grid-template: "title" 1.5rem "words" 1.3rem "slab" var(--slab-height) "legend" 1.4rem / minmax(0, 1fr);
    margin: 0.2rem 0.4rem 0;
    text-align: center;
  }

  .survey h2 { font-size: 1.05rem; }
  .words, .legend { font-size: min(0.85rem, 3.2vw); }
  .legend { justify-content: center; align-self: end; gap: 0.6rem; }
  .slab { padding-inline: 3px; }
}
