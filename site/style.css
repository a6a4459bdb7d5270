@import "stet/look";

@palette { color: #d9a441; gray: cool }

/* The canvas paints the bench in this color too. */
:root {
  --font-size: 14px;
  --font-heading: "Iowan Old Style", "Palatino Linotype", Palatino, Georgia, serif;
  color-scheme: dark;
}

html, body { margin: 0; background: #14171c; }

main {
  display: grid;
  grid-template: auto minmax(16rem, 1fr) auto auto / minmax(0, 1fr);
  height: 100dvh;
  background: #14171c;
}

header, main > footer, .captions {
  display: flex;
  flex-wrap: wrap;
  align-items: center;
  justify-content: space-between;
  gap: 0.5rem 1.5rem;
  padding-inline: 1.5rem;
}

header { padding-top: 0.8rem; }
main > footer { padding-block: 0.5rem 0.9rem; }

h1 { margin: 0; font-size: 1.55rem; font-weight: 500; line-height: 1.2; color: #f8f2e3; }
hgroup p, .captions p { margin: 0; color: var(--muted-foreground); }

.bench { position: relative; display: grid; place-items: center; }
canvas { position: absolute; inset: 0; width: 100%; height: 100%; touch-action: none; }

canvas:focus-visible { outline-offset: -2px; }

.keys { position: absolute; top: 0.3rem; margin: 0; padding: 0 0.5rem; background: #14171c; pointer-events: none; }
canvas:not(:focus-visible) + .keys { display: none; }

.latest { position: absolute; right: 1.5rem; bottom: 0; }

/* Their height mustn't depend on their words, or the plate would move in the middle of a stroke. */
.captions { align-items: baseline; flex-wrap: nowrap; white-space: nowrap; }
.hint { max-width: 100%; overflow: hidden; text-overflow: ellipsis; }

.reading { display: flex; align-items: baseline; gap: 0 1rem; font-variant-numeric: tabular-nums; }
.reading strong { font: 500 1.15rem var(--font-heading); color: #f0c36d; }

/* The notice stands over the rhythm's name, in a margin that's always there. */
.captions .reading { position: relative; margin-top: 1rem; }
.notice { position: absolute; bottom: 100%; font-size: 0.9rem; font-style: normal; line-height: 1rem; color: #ff9d85; white-space: nowrap; pointer-events: none; }

.tools { display: flex; align-items: center; gap: 0.25rem; }

.dials { display: flex; align-items: center; gap: 0.6rem; }
.dials label { width: 8rem; gap: 0; }
.dials label.short { width: 5rem; margin-inline: 0.9rem; }
.dials span { display: flex; justify-content: space-between; white-space: nowrap; }
.dials output { color: var(--muted-foreground); font-variant-numeric: tabular-nums; }
.dials input { width: 100%; min-width: 0; margin: 0; }

button[aria-pressed="true"] { color: #f0c36d; }

dialog p { color: var(--foreground); }
dl.shortcuts { display: block; columns: 2; column-gap: 2rem; }

@media (max-width: 940px) {
  .captions { flex-direction: column; align-items: flex-start; }
}

@media (max-width: 700px) {
  header, main > footer, .captions { justify-content: center; gap: 0.4rem 0.75rem; padding-inline: 0.6rem; }
  header .segmented { max-width: 100%; overflow-x: auto; justify-content: flex-start; }
  .segmented button { flex: none; padding-inline: 0.4rem; font-size: 0.85rem; }
  h1 { font-size: 1.25rem; }
  hgroup p { display: none; }
  .captions { flex-direction: column-reverse; align-items: center; gap: 0; }
  .captions { font-size: min(0.85rem, 3.4vw); }
  .reading { flex-direction: column; align-items: center; }
  .tools { flex-wrap: wrap; justify-content: center; }
  .dials { width: 100%; gap: 0.4rem; font-size: 0.75rem; }
  .dials button { padding-inline: 0.4rem; font-size: inherit; }
  .dials span { font-size: 0.75rem; }
  .dials label { flex: 3; width: auto; min-width: 0; }
  .dials label.short { flex: 2; width: auto; margin-inline: 0.2rem; }
}
