@import "stet/look";
@palette { color: #c9a545 }

html, body { margin: 0; height: 100%; overflow: hidden; background: #0c2a30; }

canvas { position: fixed; inset: 0; width: 100%; height: 100%; touch-action: none; }
canvas.can-grab { cursor: grab; }
canvas.can-grab:active { cursor: grabbing; }

.notice { position: fixed; inset: 40% 1rem auto; text-align: center; color: #f3eedb; }

/* The wall is drawn in the clearing, and the controls stay out of it. They always have room for a
   tube's buttons and a full wall's, so that selecting a piece never moves the wall. */
#clearing { position: fixed; inset: var(--head) var(--side) var(--foot); pointer-events: none; }

main {
  --rows: 6;
  --row-height: 1.775rem;
  --foot: min(var(--rows) * var(--row-height) + 3.1rem, 50vh);
  --side: 0px;
  --head: 0px;
}

@media (pointer: coarse) { main { --row-height: 2.4rem; } }
@media (min-width: 30rem) { main { --rows: 4; } }
@media (min-width: 40rem) { main { --rows: 3; } }
@media (min-width: 52rem), (min-width: 48rem) and (not (pointer: coarse)) { main { --rows: 2; } }

/* The controls float over the pool, which can still be touched between them. If a tiny window or a
   wide font leaves them short of room, they scroll. */
main > footer {
  position: fixed;
  inset: auto 0.5rem 0.4rem;
  max-height: calc(var(--foot) - 0.4rem);
  overflow-y: auto;
  display: grid;
  justify-items: center;
  gap: 0.3rem;
  color: #f3eedb;
  font-variant-numeric: tabular-nums;
  pointer-events: none;
  user-select: none;
}

.bar {
  display: flex;
  flex-wrap: wrap;
  align-items: center;
  justify-content: center;
  gap: 0.15rem;
  padding: 0.2rem 0.5rem;
  pointer-events: auto;
}

.bar, .toast {
  border: 1px solid #ffffff1c;
  border-radius: 1.2rem;
  background: #071c20c0;
  color: #f3eedb;
}

.bar button.ghost { border-radius: 1rem; color: inherit; }
.bar button.ghost[aria-pressed="true"] { background: #e3c56f; color: #1c1a10; }
.bar small { color: #bfd3cd; }

/* These have the room that's set aside for a selected piece's buttons. */
.offers { display: flex; flex-wrap: wrap; align-items: end; justify-content: center; gap: 0.3rem; }

/* It's narrow enough to stand beside the wall, and takes a second line there if the font is wide. */
.put-back { padding-inline: 0.1rem; }
.put-back button { padding-inline: 0.4rem; font-size: 0.8rem; white-space: normal; }

.choice { display: flex; align-items: center; }
.choice small { margin: 0 0.4rem 0 0.7rem; }

.balance { width: 8.4rem; margin-left: 0.5rem; line-height: 1.2; white-space: nowrap; }
.gauge { height: 4px; margin-top: 2px; border-radius: 2px; background: #c8492c; overflow: hidden; }
.gauge > div { height: 100%; background: #7fd8f2; }

/* Their backing is dark enough to be read on when a white koi or a lily is behind it. */
.hint, .tally {
  margin: 0;
  padding: 0 0.6rem;
  border-radius: 0.7rem;
  background: #071c20e0;
  font-size: 0.8rem;
  text-align: center;
}

.tally { display: flex; align-items: baseline; gap: 0.35rem; }
.tally dt { color: #bfd3cd; font-weight: normal; }
.tally dd { min-width: 2.4rem; margin: 0; text-align: left; }

/* Notices hang in the sky, clear of the wall, the bars and any dialog. If there are more than fit
   there, they scroll. */
main:has(.toast) { --notices: 1; --head: min(var(--notices) * 3rem, 36vh); }
main:has(.toast:nth-child(2)) { --notices: 2; }
main:has(.toast:nth-child(3)) { --notices: 3; }
main:has(.toast:nth-child(4)) { --notices: 4; }
main:has(.toast) dialog { top: var(--head); max-height: calc(100dvh - var(--head) - 1rem); }

.toasts {
  --toasts-inset: 0.25rem calc(var(--side) + 0.5rem) auto;
  width: fit-content;
  max-height: calc(var(--head) - 0.25rem) !important; /* The widget sets its own on the element. */
  margin: 0 auto;
  overflow-y: auto;
}

.toast {
  align-items: center;
  margin: 0.25rem 0 0;
  box-shadow: none;
  padding: 0.15rem 0.4rem 0.15rem 0.9rem;
  font-size: 0.8rem;
  line-height: 1.2;
}

/* A title takes the focus only so that its dialog opens there. */
dialog h2:focus { outline: none; }

dialog.shelf { width: min(100vw - 1rem, 46rem); max-width: none; padding: 1rem; }
.shelf h2, .shelf h3, .shelf p { margin: 0; }
.shelf header { justify-content: space-between; }

.plots {
  display: grid;
  grid-template-columns: repeat(auto-fill, minmax(8.5rem, 1fr));
  gap: 0.9rem 0.75rem;
  margin: 0;
  padding: 0;
  list-style: none;
}

.plots > li {
  position: relative;
  display: grid;
  grid-template-rows: 1fr auto;
  border-radius: 0.6rem;
  background: #ffffff10;
}

.plots > li:has([aria-current="true"]) { box-shadow: 0 0 0 2px #e3c56f; }
.plots button.plain { display: grid; align-content: start; border-radius: 0.6rem; text-align: start; }
.plots strong { padding: 0.35rem 0.5rem 0; }
.plots strong, .renaming label, .confirm h2, .toast { overflow-wrap: anywhere; }
.plots .row { --gap: 0; justify-content: end; padding: 0.2rem; }
.plots .badge {
  position: absolute;
  inset: -0.6rem auto auto 0.5rem;
  background: #e3c56f;
  color: #1c1a10;
  font-size: 0.75rem;
  pointer-events: none;
}

.sketch {
  width: 100%;
  border-radius: 0.6rem 0.6rem 0 0;
  fill: none;
  stroke-linecap: round;
}

.sketch .spring { stroke: #7fd8f2; stroke-width: 4; }
.sketch .pool { stroke: #2a7078; stroke-width: 10; }
.sketch .piece { stroke: #e3cf7a; }
.sketch .stone { stroke: #dcd0bd; }
.sketch .bell { stroke: #e8a23a; }
.sketch .wheel { stroke: #c9a56a; }
.sketch .hub { stroke: #4a4238; }

/* A short, wide window has its room beside the wall, so there the bars stand over the grove. */
@media (max-height: 32rem) and (min-aspect-ratio: 8/5) {
  main { --side: 8.75rem; --foot: 3.75rem; }

  main > footer {
    top: 0.4rem;
    max-height: none;
    grid-template-rows: minmax(0, 1fr) auto;
    grid-template-columns: calc(var(--side) - 0.75rem) minmax(0, 1fr) calc(var(--side) - 0.75rem);
  }

  .bar { align-self: center; max-height: 100%; overflow-y: auto; row-gap: 0; }
  .supplies { grid-area: 1 / 1 / 3; }
  .supplies > button:not(.icon) { width: 100%; justify-content: start; }
  .inspector { grid-area: 1 / 3 / 3; row-gap: 0.4rem; text-align: center; }
  .choice { flex-wrap: wrap; justify-content: center; }
  .choice small { width: 100%; margin: 0; }
  .balance { width: 100%; margin: 0.4rem 0.3rem 0; white-space: normal; }
  .balance span { display: inline-block; width: 100%; white-space: nowrap; }
  .offers { display: grid; grid-area: 1 / 2 / 3 / 4; grid-template: subgrid / subgrid; }
  .hint { grid-area: 1 / 1; justify-self: center; line-height: 1.2; }
  .put-back { grid-area: 1 / 2 / 3; }
  .tally { grid-area: 2 / 2; }
}
