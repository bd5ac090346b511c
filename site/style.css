@import "stet/look";

@palette { color: #ffd56b; gray: cool }

:root {
  --lure: #ffd56b;
  --alarm: #ff8a8a;
  --dim: #9db6c8;
  --panel: #0c1d30;
  --rim: #21405a;
  --radius: 10px;
  --font-heading: "Iowan Old Style", Palatino, "Palatino Linotype", Georgia, serif;
}

html, body, .game { background: #050d1a }
button:where(:not(.primary, .ghost)) { background: #1a3550 }
button:where(:not(.primary):enabled):hover { background: #27496b }

.game {
  display: grid;
  grid-template: auto minmax(13rem, 1fr) auto / minmax(0, 1fr);
  gap: 0.6rem;
  box-sizing: border-box;
  height: 100dvh;
  max-width: 100rem;
  margin: auto;
  padding: 0.7rem 1.2rem;
  outline: none;
}

.game > header { display: flex; align-items: center; gap: 0.2rem 1.4rem }
h1 { margin: 0; font-size: 1rem; font-weight: 400; line-height: 1; color: var(--dim) }
h1 em { display: block; font-size: 1.8rem; color: var(--lure); text-shadow: 0 0 22px #ffc94d80 }
.game > header hgroup { flex: 1; padding-left: 1.4rem; border-left: 1px solid var(--rim) }
.game > header h2 { margin: 0; font-family: var(--font-heading); font-size: 1.25rem }
.game > header p { margin: 0; color: var(--dim); line-height: 1.3 }

/* The glass is the largest box of the sea's shape that fits in the tank. */
.tank { position: relative; container-type: size; display: grid; place-items: center }
.glass { position: relative; width: min(100cqw, 100cqh * 5 / 3); aspect-ratio: 5 / 3 }

@container (orientation: portrait) {
  .glass { width: min(100cqw, 100cqh * 3 / 5); aspect-ratio: 3 / 5 }
}

canvas {
  position: absolute;
  width: 100%;
  height: 100%;
  border-radius: 14px;
  box-shadow: 0 0 0 1px var(--rim), 0 0 70px #14506640;
  touch-action: none;
  user-select: none;
}

canvas.can-grab { cursor: grab }
canvas.can-click { cursor: pointer }
canvas.dragging { cursor: grabbing }

/* Nothing below the tank may change height during a drag, or the sea would move under the pointer. */
.game > footer { display: flex; align-items: center; gap: 0.5rem 1rem }
.roster { display: flex; flex: 1; align-items: center; gap: 0.8rem; min-width: 0 }
.tally { flex: none; margin: 0; text-align: center; line-height: 1.05; color: var(--dim) }
.tally strong { display: block; font: 700 1.5rem/1 var(--font-heading); color: #eef6fb }
.tally.won, .tally.won strong { color: var(--lure) }
.roster ul { display: flex; flex: 1; gap: 0.35rem; margin: 0; padding: 0; list-style: none; overflow-x: auto }
.roster li { flex: 0 1 8rem; min-width: 7.2rem }
.roster li.swimmer { flex: 0 0 9rem }

.roster button {
  display: block;
  width: 100%;
  height: auto;
  padding: 0.3rem 0.55rem;
  border: 1px solid var(--rim);
  background: var(--panel);
  color: var(--dim);
  font-size: 0.76rem;
  line-height: 1.25;
  text-align: left;
  white-space: nowrap;
  outline-offset: -2px;
  opacity: 1;
}

.roster button[aria-pressed="true"] { border-color: currentColor; background: #1a3550 }
.roster li strong { display: block; font-size: 0.9rem }
.roster .fooled { color: var(--lure) }
.roster .alarmed { color: var(--alarm) }

/* It lies at one end of the tank, so as to use any room that the sea leaves there. Only its controls
   take the pointer, so a watcher or a piece beneath it can still be reached. */
.banner {
  --inset: 0.6rem;
  position: absolute;
  bottom: var(--inset);
  left: 50%;
  translate: -50%;
  display: flex;
  flex-wrap: wrap;
  align-items: center;
  justify-content: center;
  gap: 0 0.7rem;
  box-sizing: border-box;
  width: max-content;
  max-width: 94vw;
  margin: 0;
  padding: 0.3rem 0.3rem 0.3rem 0.9rem;
  border-radius: 12px;
  background: #050d1ac0;
  white-space: nowrap;
  pointer-events: none;
}

.banner.high { top: var(--inset); bottom: auto }
.banner button, .banner input { pointer-events: auto }
.hold { display: flex; align-items: center }
.hold.leftward { direction: rtl }
.hold.leftward svg { transform: scaleX(-1) }
.hold input { width: 11rem; margin: 0 }

.victory {
  position: absolute;
  bottom: 6%;
  left: 50%;
  translate: -50%;
  box-sizing: border-box;
  width: min(26rem, 94%);
  max-height: calc(44% + 50cqh); /* As far as the other end of the tank. */
  overflow-y: auto;
  padding: 1.1rem;
  border: 1px solid #ffd56b60;
  border-radius: 16px;
  background: #071324e8;
  text-align: center;
  animation: surface 0.5s ease-out;
}

.victory.high { top: 6%; bottom: auto }
.victory h3 { margin: 0; font: italic 1.9rem var(--font-heading); color: var(--lure) }
.victory p { margin: 0.3rem 0 0.8rem; color: var(--dim) }
.victory .row { justify-content: center }

@keyframes surface {
  from { opacity: 0 }
}

dialog { border: 1px solid var(--rim); background: var(--panel) }
dialog h2 { font-family: var(--font-heading); font-size: 1.4rem }

.chart { width: min(73rem, 94vw); max-width: none }
.chart header { display: flex; align-items: baseline; justify-content: space-between }
.chart ol { display: grid; grid-template-columns: repeat(auto-fill, minmax(min(11rem, 40%), 1fr)); gap: 0.6rem; padding: 0; list-style: none }
.chart li { margin: 0 }
.chart li button { position: relative; display: block; width: 100%; height: 100%; padding: 0.3rem; font-size: 0.78rem; white-space: normal }
.chart li button[aria-current="true"] { box-shadow: 0 0 0 2px var(--lure) }
.chart .thumbnail { display: block; width: 100%; height: auto; margin-bottom: 0.3rem; border-radius: 7px; background: #175068 }
.tick { position: absolute; top: -0.2rem; right: -0.2rem; display: grid; padding: 0.25rem; border-radius: 50%; background: var(--lure); color: #101828 }

.tools { display: flex; flex: none; align-items: center; gap: 0.2rem }
.hint { width: 6.2rem }
.help { width: min(48rem, 94vw); max-width: none }
.help h2 { outline: none }
.help b { color: var(--lure) }

/* Small windows. The first two queries arrange the page, and the last two size its text and margins.
   No window gets the same property from two of them, so their order doesn't matter. */

/* A phone that's upright, or any narrow window: the advice and the verdicts get rows of their own. */
@media (width < 44rem) and (orientation: portrait), (width < 35rem) {
  .game > header { flex-wrap: wrap; justify-content: space-between; column-gap: 0 }
  h1 { font-size: 0.8rem }
  .game > header hgroup { order: 1; flex-basis: 100%; padding: 0; border: 0 }
  .game > footer { flex-wrap: wrap; justify-content: space-between; row-gap: 0.3rem }
  .roster { display: contents }

  /* Every verdict shows at once. Each has room for two lines, so the rows never change height. */
  .roster ul { order: -1; flex: 0 0 100%; display: grid; grid-template-columns: repeat(4, 1fr); gap: 0.25rem }
  .roster li { min-width: 0; margin: 0 }
  .roster button { display: flex; flex-direction: column; align-items: start; justify-content: start; gap: 0; height: 3.1rem; padding: 0.2rem 0.25rem; font-size: 0.72rem; line-height: 1.15; white-space: normal }
  .roster li strong { font-size: 0.8rem }
  .tally strong { display: inline }
}

/* A narrow window that's wider than it's tall, as when it's zoomed in, has no room for those rows, so
   it scrolls. The sea takes a drag and the wheel, so it leaves some of the window free to scroll by. */
@media (width < 35rem) and (orientation: landscape) {
  .game { grid-template-rows: auto min(100dvh - 3rem, 60vw) auto; height: auto }
  .tank { margin-inline: -0.5rem }
}

/* A phone that's upright, or a narrow window that has height to spare: smaller text and margins. */
@media (width < 44rem) and (height >= 30rem) and (orientation: portrait) {
  .game { gap: 0.4rem; padding: 0.5rem }
  h1 em { font-size: 1.35rem }
  .game > header h2 { font-size: 1rem }
  .game > header p { font-size: 0.8rem }
}

/* A phone on its side, or any short window: the smallest of all, to leave the height to the sea. */
@media (height < 30rem), (width < 40rem) and (orientation: landscape) {
  .game { gap: 0.25rem; padding: 0.25rem 0.6rem }
  h1 em { font-size: 1.2rem }
  .game > header h2 { font-size: 0.95rem }
  .game > header p { font-size: 0.75rem }
  .banner { --inset: 0px }
}
