@import "stet/look";

@palette { color: #f3d27a }

:root {
  --slate: #24403a;
  --chalk: #f4f0e2;
  --dusty-chalk: #bccdc2;
  --yellow-chalk: #f6dc8e;
  --pink-chalk: #ffab9e;
  --faint-chalk: #f4f0e238;
  --oak: #8a5a31;
  --button-height: 2.6rem;
  --font-sans: "Iowan Old Style", "Palatino Linotype", Palatino, Georgia, "Liberation Serif", serif;
  --font-heading: var(--font-sans);
}

/* The page is a chalkboard, with the room beside it. */
main {
  display: grid;
  grid-template:
    "title  stage" auto
    "score  stage" auto
    "notice stage" 1fr
    "footer stage" auto / clamp(18.5rem, 22vw, 24rem) minmax(0, 1fr);
  min-height: 100dvh;
  background: radial-gradient(30rem 18rem at 4rem 30%, #ffffff10, transparent) var(--slate);
  color: var(--chalk);
  font-size: 1.0625rem;
  line-height: 1.35;
}

main :is(h1, h2, h3, p) { margin: 0; }
h1, .score, .notice-board, main > footer { padding: 0.9rem 1.35rem; }

h1 {
  grid-area: title;
  padding-top: 1.5rem;
  font-size: 2.15rem;
  font-style: italic;
  font-weight: 400;
  line-height: 1.05;
}

h2 { font-size: 1.4rem; }
h3 { color: var(--yellow-chalk); font-size: 1.3rem; line-height: 1.2; }

button {
  min-height: var(--button-height);
  border: 1px solid var(--faint-chalk);
  background: transparent;
  color: var(--chalk);
  font-size: 1rem;
}

button:hover { background: #ffffff18; }
button.primary { background: var(--yellow-chalk); color: var(--slate); font-weight: 700; }
button.primary:hover { background: #ffeab0; }

.score { grid-area: score; display: grid; gap: 0.7rem; }
.score hgroup { display: block; }
.score hgroup p, .score dt { color: var(--dusty-chalk); font-size: 0.95rem; }
.score dl { display: flex; justify-content: space-between; gap: 1rem; margin: 0; }
.score dl > div { display: block; }
.score dl > :last-child { text-align: right; }
.score dd { margin: 0; font-size: 2.6rem; font-variant-numeric: lining-nums tabular-nums; line-height: 1; white-space: nowrap; }
.score small { color: var(--dusty-chalk); font-size: 1rem; }
.score .urgent { color: var(--pink-chalk); }
.score progress { width: 100%; background: var(--faint-chalk); }

.notice-board { grid-area: notice; display: grid; align-content: start; gap: 1.1rem; }
.notice-board [role="status"] { display: grid; gap: 0.6rem; }
.advice, .best { color: var(--yellow-chalk); }
.no-launch, .not-saved { color: var(--pink-chalk); }
.buttons { display: flex; flex-wrap: wrap; gap: 0.5rem; }
.buttons button { flex: 1 1 auto; }
.buttons .keepsake { flex-basis: 100%; height: auto; padding-block: 0.15rem; line-height: 1.2; white-space: normal; }
.keepsake i { display: block; color: var(--yellow-chalk); }
.nearest { display: grid; }
.nearest small { color: var(--dusty-chalk); font-size: 0.95rem; }

main > footer { grid-area: footer; display: grid; gap: 0.6rem; }
.missions { display: grid; grid-template-columns: repeat(6, minmax(0, 1fr)); gap: 0.3rem; }
.missions button { position: relative; min-width: 0; padding: 0; }
.missions svg { position: absolute; top: -0.4rem; right: -0.2rem; color: var(--yellow-chalk); fill: currentColor; }
.missions [aria-current="true"] { border-color: var(--yellow-chalk); background: #ffffff18; }

button.open-calendar { flex-basis: 100%; }

.calendar { width: 26rem; padding: 1rem; border: 5px solid var(--oak); background: var(--slate); color: var(--chalk); }
.calendar[open] { display: grid; gap: 0.9rem; }
.calendar .strip { display: flex; align-items: center; justify-content: space-between; }
.calendar p { color: var(--yellow-chalk); }
.days { display: grid; grid-template-columns: repeat(7, minmax(0, 1fr)); gap: 0.3rem; }
.days button { position: relative; display: grid; place-content: center; gap: 0; min-width: 0; padding: 0; line-height: 1; }
.days svg { position: absolute; top: 0.1rem; right: 0.1rem; width: 0.8rem; height: 0.8rem; color: var(--yellow-chalk); fill: currentColor; }
.days small { color: var(--yellow-chalk); font-size: 0.7rem; }
.days [aria-current] { border-color: var(--yellow-chalk); font-weight: 700; }
.days .on-show { background: #ffffff30; }

.handbook { width: 36rem; background: #fdf9ee; color: #3a2e2a; }
.handbook p { color: inherit; }
.handbook h2 { outline: none; }
.handbook ul { display: grid; gap: 0.35rem; margin: 0; }
.handbook[open] { display: grid; gap: 0.9rem; }

/* The floor is checkered linoleum, under a lamp. */
#stage {
  grid-area: stage;
  position: sticky;
  top: 0;
  height: 100dvh;
  overflow: hidden;
  outline: none;
  background:
    radial-gradient(closest-corner, #fff8e299 45%, #7a4d2430),
    repeating-conic-gradient(from 45deg, #e6d2ae 0 25%, #dfc8a1 0 50%) center / 84px 84px;
  box-shadow: 0 0 0 5px var(--oak);
  touch-action: none;
  user-select: none;
}

#stage:focus-visible { box-shadow: 0 0 0 5px var(--yellow-chalk); }
#stage.playing { cursor: none; }
#stage canvas { position: absolute; max-width: none; }
#room { inset: 0; width: 100%; height: 100%; }

#painting {
  top: 50%;
  left: 50%;
  translate: -50% -50%;
  border-radius: 50%;
  background: #b79b7080;
  box-shadow: 0 3px 12px #4d301455;
}

/* Beside the room, a flight's buttons take two rows, and the margins make way for the second. */
@media (max-height: 52rem) {
  h1, .score, .notice-board, main > footer { padding-block: 0.55rem; }
}

/* A laptop has no room to repeat the pencil note on the chalkboard, or for another row of buttons. */
@media (max-height: 46rem) {
  .nearest, footer .buttons :not(.open-calendar) > span { display: none; }
  button.open-calendar { flex-basis: auto; }
}

/* On a short screen, the chalkboard is written smaller, so that its buttons stay in sight. */
@media (max-height: 34rem) {
  main { font-size: 0.95rem; line-height: 1.25; }
  h1, .score, .notice-board, main > footer { padding: 0.4rem 0.8rem; }
  h1, h2, h3 { font-size: 1.15rem; }
  .score, .notice-board { gap: 0.4rem; }
  .score dd { font-size: 1.5rem; }
  .calendar[open] { gap: 0.4rem; padding: 0.5rem; }
  .calendar button { height: 2.2rem; min-height: 0; }
}

/* On a tall screen, the chalkboard goes above and below the room. */
@media (max-aspect-ratio: 1 / 1) {
  main {
    grid-template: "title" auto "score" auto "stage" minmax(24rem, 1fr) "notice" minmax(9.8rem, auto) "footer" auto / minmax(0, 1fr);
    font-size: 0.95rem;
    line-height: 1.25;
  }

  h1, .score, .notice-board, main > footer { padding: 0.4rem 0.8rem; }
  h1 { padding-bottom: 0; font-size: 1.2rem; }
  h2, h3 { font-size: 1.05rem; }
  .score { grid-template-columns: 1fr auto; gap: 0.3rem; padding-bottom: 0.8rem; }
  .score hgroup p, .score dt, .score small { font-size: 0.8rem; }
  .score dd { font-size: 1.5rem; }
  .score progress { grid-column: 1 / -1; }
  .notice-board { gap: 0.4rem; padding-block: 0.7rem 0; }
  .notice-board [role="status"] { gap: 0.25rem; }
  .nearest, footer .buttons span { display: none; }
  main > footer { grid-template-columns: 1fr auto; gap: 0.3rem; }

  /* These share one row with the missions, since a second would be taken from the paper. */
  main > footer .buttons { flex-wrap: nowrap; gap: 0.3rem; }
  main > footer .buttons button { flex: none; width: 2.3rem; padding: 0; }
  #stage { position: relative; height: auto; }
}

/* Holding the buttons still. src/buttons.stet has the rules that this section keeps. */

/* All that the chalkboard may say in a flight lies in one cell, which is as tall as the longest. */
.overlaid { grid-area: 1 / 1; display: grid; align-content: start; gap: inherit; }
.overlaid:not(.seen) { visibility: hidden; }

/* In a pause the offer floats above the buttons, so a pause's words always keep room for it beneath
   them, seen or not. That's a button's height and the gap, so raise it if the offer grows. */
:root { --offer-gap: 0.4rem; --offer-room: calc(var(--button-height) + var(--offer-gap)); }
.room-for-offer { padding-bottom: var(--offer-room); }
.in-flight { position: relative; }
.in-flight .keepsake { position: absolute; inset: auto 0 calc(100% + var(--offer-gap)); }

/* Either label fits these widths, so no button moves in a pause or as the brush is passed. */
.buttons .pause { flex-basis: 6.25rem; min-width: 0; }
.buttons .pass-brush { flex-basis: 7.5rem; min-width: 0; }

/* The three buttons of a flight share a row on a phone, where a second would be taken from the paper. */
.in-flight button { padding-inline: 0.3rem; }

/* On a tall screen the buttons keep to the foot of the notice board, under the thumb, and whatever
   comes and goes is above them. */
@media (max-aspect-ratio: 1 / 1) {
  .notice-board { align-content: space-between; }
  .keepsake, .not-saved { order: -1; }
}
