@import "stet/look";
@palette { color: #c9a545 }

html, body { margin: 0; height: 100%; overflow: hidden; background: #0c2a30; }

canvas { position: fixed; inset: 0; width: 100%; height: 100%; touch-action: none; }
canvas.can-grab { cursor: grab; }
canvas.can-grab:active { cursor: grabbing; }

.notice { position: fixed; inset: 40% 1rem auto; text-align: center; color: #f3eedb; }

/* The controls float over the pool, which can still be touched between them. */
main > footer {
  position: fixed;
  inset: auto 0.5rem 0.4rem;
  display: grid;
  justify-items: center;
  gap: 0.3rem;
  color: #f3eedb;
  font-variant-numeric: tabular-nums;
  pointer-events: none;
  user-select: none;
}

.bar {
  display: flex;
  flex-wrap: wrap;
  align-items: center;
  justify-content: center;
  gap: 0.15rem;
  padding: 0.2rem 0.5rem;
  border: 1px solid #ffffff1c;
  border-radius: 1.2rem;
  background: #071c20c0;
  pointer-events: auto;
}

.bar button.ghost { border-radius: 1rem; color: inherit; }
.bar button.ghost[aria-pressed="true"] { background: #e3c56f; color: #1c1a10; }
.bar small { color: #bfd3cd; }

.choice { display: flex; align-items: center; }
.choice small { margin: 0 0.4rem 0 0.7rem; }

.balance { width: 8.4rem; margin-left: 0.5rem; line-height: 1.2; white-space: nowrap; }
.gauge { height: 4px; margin-top: 2px; border-radius: 2px; background: #c8492c; overflow: hidden; }
.gauge > div { height: 100%; background: #7fd8f2; }

.hint, .tally { margin: 0; font-size: 0.8rem; text-align: center; text-shadow: 0 1px 3px #001014; }
.tally { display: flex; gap: 0.35rem; }
.tally dt { color: #bfd3cd; font-weight: normal; }
.tally dd { min-width: 2.4rem; margin: 0; text-align: left; }
