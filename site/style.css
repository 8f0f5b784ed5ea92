@import "stet/look";
@palette { color: #f2b53a; gray: warm }

:root {
  --slate: #20302c;
  --chalk: #f6f0df;
  --faint-chalk: #b4c2b6;
  --gold: #ffcf5c;
  --mint: #6ff0d2;
  --rose: #ff9d8f;
  --smudge: rgb(255 255 255 / 6%);
  --font-size: 14px;
  --font-heading: Georgia, "Times New Roman", serif;
}

body { margin: 0; background: var(--slate); }
main { display: grid; grid-template: 100dvh / minmax(0, 1fr) 330px; color: var(--chalk); }

.stage { position: relative; }
.stage canvas { position: absolute; width: 100%; height: 100%; touch-action: none; outline-offset: -3px; }
.stage .notice { position: absolute; inset: 40% 1rem auto; text-align: center; }

.caption {
  position: absolute;
  top: 8px;
  left: 50%;
  translate: -50%;
  width: max-content;
  max-width: 96%;
  margin: 0;
  padding: 4px 14px;
  border-radius: 16px;
  font-variant-numeric: tabular-nums;
  background: var(--slate);
  pointer-events: none;
}

.chalkboard {
  display: flex;
  flex-direction: column;
  gap: 6px;
  padding: 8px 14px;
  overflow-y: auto;
  scrollbar-width: thin;
  border: 7px solid #8d5f38;
  background: var(--slate);
}
.chalkboard :is(h1, h2, p, dl, dd) { margin: 0; }
.chalkboard h1 { font-size: 21px; font-style: italic; color: var(--gold); }
.chalkboard h2 { display: flex; justify-content: space-between; align-items: baseline; font-size: 17px; }
.chalkboard :is(small, dt) { font: 12px var(--font-sans); color: var(--faint-chalk); }
.emblem { width: 19px; height: 19px; }

.timepiece { display: flex; justify-content: space-between; align-items: center; }
.timepiece p { font-size: 17px; font-variant-numeric: tabular-nums; }

.chalkboard .alert { display: flex; flex: none; justify-content: space-between; align-items: center; padding: 3px 9px; font-size: 13px; }

.tools { display: grid; grid-template-columns: repeat(5, 1fr); gap: 4px; }
.tools button:nth-last-child(2) { grid-area: 1 / 5; }
.tools button { display: grid; justify-items: center; gap: 0; padding: 5px 0 2px; border-radius: 8px; font-size: 12px; background: var(--smudge); }
.tools button[aria-pressed=true] { box-shadow: inset 0 0 0 2px var(--gold); color: var(--gold); }
.tools .undo { background: none; box-shadow: inset 0 0 0 1px var(--faint-chalk); }
.tools .undo:disabled { opacity: 0.4; }
.tools .emblem { width: 23px; height: 23px; }
.hint { flex: none; min-height: 2lh; font: italic 13px/1.35 var(--font-sans); }
.hint .refusal { color: var(--rose); }

.special { display: grid; flex: none; padding: 3px 8px 5px; border-radius: 8px; font-size: 13px; line-height: 1.3; background: rgb(201 92 240 / 16%); }
.special header, .offer { display: flex; gap: 8px; justify-content: space-between; align-items: center; }
.special header b { font-size: 14px; }
.special .short { color: var(--rose); }
.offer button { flex: none; }
.verdict { font-weight: bold; color: var(--mint); }
.verdict small { float: right; line-height: inherit; margin-top: 1px; }
.findings { display: grid; grid-template-columns: 1fr 1fr; margin: 0; padding: 0; font-size: 11.5px; white-space: nowrap; }
.findings li { position: relative; display: flex; gap: 2px; align-items: center; margin: 0; }
.findings .emblem { flex: none; width: 14px; height: 14px; }
.special .report { margin-top: 3px; font-size: 12px; }
.won { display: grid; text-align: center; }
.won b { font: italic bold 21px/1.4 var(--font-heading); color: var(--gold); }

.orders { display: grid; gap: 4px; }
.morning {
  position: relative;
  display: grid;
  grid-template-columns: repeat(4, 1fr);
  gap: 0;
  align-items: baseline;
  padding: 3px 9px 5px;
  border-radius: 8px;
  background: var(--smudge);
}
.morning:hover, .tools button:enabled:hover { background: rgb(255 255 255 / 12%); }
.morning[aria-pressed=true] { box-shadow: inset 0 0 0 2px var(--mint); }
.morning > b { grid-column: span 2; text-align: start; }
.morning > small { grid-column: span 2; text-align: end; }
.order { display: flex; gap: 5px; align-items: center; }
.order.short { font-weight: bold; color: var(--rose); text-decoration: underline wavy 1px; text-underline-offset: 3px; }

.figures { display: flex; justify-content: space-between; text-align: center; font-variant-numeric: tabular-nums; }
.figures > div { display: flex; flex: auto; flex-direction: column-reverse; }
.takings dd { font: bold 22px/1.1 var(--font-heading); color: var(--gold); }

.options { display: grid; gap: 8px; margin-top: auto; }
.options button { flex: 1; background: var(--smudge); }

dialog { background: var(--slate); }
.help { width: min(40rem, 94vw); }
.chalkboard .help > * { margin: 0 0 10px; }
.help p { color: var(--chalk); }
.help .shortcuts > div { align-items: center; }
.help kbd { color: var(--gold); }
.help .shortcuts { display: grid; grid-template-columns: repeat(auto-fill, minmax(10rem, 1fr)); gap: 0 1.5rem; }

/* In a tall window, the chalkboard goes below the stall. */
@media (max-aspect-ratio: 1) {
  main { grid-template: min(76vw, 62dvh) minmax(0, 1fr) / minmax(0, 1fr); height: 100dvh; }
}
