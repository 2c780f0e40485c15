@import "stet/look";

/*
  Each part has all of its rules in one place, with those for other windows last. CSS can't name a
  media query, so these four are written out wherever they're needed, and must be changed together.

    small         (max-width: 700px), (max-height: 560px)
    upright       (max-width: 700px) and (orientation: portrait)
    on its side   (max-height: 560px) and (orientation: landscape)
    touch         (any-pointer: coarse)

  A window that's upright or on its side is small too. Any other query belongs to just one part.
*/

@palette { color: #f08a4b }

html, body { height: 100%; overflow: hidden; overscroll-behavior: none; background: #1c1018 }

main { position: fixed; inset: 0; outline: none }

.stage { position: absolute; inset: 0; width: 100%; height: 100%; max-width: none; touch-action: none }

:root {
  --radius: 12px;
  --cream: #fff4e6;
  --faded: #d9c2b6;
  --mint: #5ff2c0;
  --amber: #ffc247;
  --coral: #ff7a6b;
  --glass: rgb(28 14 26 / 0.78);
}

main { color: var(--cream) }

.eyebrow { margin: 0; font-size: 0.72rem; font-weight: 700; letter-spacing: 0.16em; text-transform: uppercase; color: var(--amber) }

button.large { min-height: 3rem; padding-inline: 1.4rem; font-size: 1.05rem; font-weight: 700 }

/* The title screen */

.title-screen {
  position: absolute;
  inset: 0;
  display: grid;
  align-content: safe center;
  justify-items: start;
  gap: 1.1rem;
  overflow-y: auto;
  padding: 1.5rem clamp(1.25rem, 6vw, 6rem);
  background: linear-gradient(90deg, rgb(28 12 24 / 0.88), rgb(28 12 24 / 0.7) min(26rem, 40%), transparent min(46rem, 62%));

  h1 { margin: 0; font-size: clamp(2.4rem, min(7vw, 12vh), 5.4rem); font-weight: 800; line-height: 0.95; letter-spacing: -0.03em; color: inherit }
  .pitch { max-width: 25rem; margin: 0; font-size: 1.08rem; line-height: 1.5 }
  form { display: flex; flex-wrap: wrap; align-items: center; gap: 0.75rem 1rem; margin: 0 }
  form > * { margin: 0; align-self: center }
  .row { --gap: 0.25rem; flex-wrap: nowrap }
  label { display: flex; align-items: center; gap: 0.5rem; color: var(--faded) }
  input { width: 5.2rem }
  small { color: var(--faded) }

  @media (orientation: portrait) {
    align-content: safe end;
    padding-bottom: 2.5rem;
    background: linear-gradient(0deg, rgb(28 12 24 / 0.92), rgb(28 12 24 / 0.75) 50%, transparent 68%);
  }
}

/* One more row would push the title over the craft, or off the screen. */
.book-place {
  @media (orientation: portrait) and (min-height: 600px), (orientation: landscape) and (max-height: 560px) {
    position: absolute;
    top: 0.75rem;
    right: 0.75rem;
  }
}

/* What lies over the picture during a climb */

/* The race, the notices and the tray are placed beside other panels by these sizes. */
:root {
  --inset: 1rem;
  --panel-gap: 0.75rem;
  --instruments-width: 16.5rem;
  --key-size: 4.5rem;
  --key-gap: 0.6rem;
  --spin-key-width: 6.5rem;

  /* These heights and widths come of what's in a panel, so measure again if that changes. The
     toolbar's are for a touch screen, where its four buttons are largest. */
  --toolbar-height: 3.25rem;
  --toolbar-width: 11.5rem;

  @media (max-width: 700px), (max-height: 560px) {
    --inset: 0.5rem;
    --panel-gap: 0.4rem;
    --instruments-width: 13.5rem;

    /* These two are measured too. The instruments are half a gap below the clock's line. */
    --clock-height: 1.23rem;
    --instruments-height: 6.52rem;
    --instruments-top: calc(var(--inset) + var(--clock-height) + var(--panel-gap) / 2);
  }
}

.hud {
  position: absolute;
  inset: 0;
  display: grid;
  grid-template:
    "instruments progress toolbar" auto
    "radio . ." minmax(0, 1fr)
    "tip tip tip" auto
    "tray tray tray" auto
    / var(--instruments-width) minmax(0, 1fr) auto;
  align-items: start;
  gap: var(--panel-gap);
  padding: var(--inset);
  pointer-events: none;
  user-select: none;
  -webkit-user-select: none;

  button { pointer-events: auto }
  p { margin: 0 }

  /* There's no room for the clock's line beside the instruments, so it goes above them. */
  @media (max-width: 900px), (max-height: 560px) {
    grid-template:
      "progress progress toolbar" auto
      "instruments . toolbar" auto
      "radio . ." minmax(0, 1fr)
      "tip tip tip" auto
      "tray tray tray" auto
      / var(--instruments-width) minmax(0, 1fr) auto;
  }

  @media (max-width: 700px) and (orientation: portrait) {
    grid-template:
      "progress progress" auto
      "instruments toolbar" auto
      "radio radio" minmax(0, 1fr)
      "tip tip" auto
      "tray tray" auto
      "pad pad" auto
      / minmax(0, 1fr) auto;
  }
}

.glass { border: 1px solid rgb(255 244 230 / 0.14); border-radius: var(--radius); background: var(--glass) }

/* Nothing moves as the digits change: they're all as wide, and the clock has room for 99:59. */
.progress-line {
  grid-area: progress;
  justify-self: start;
  padding: 0.45rem 0.95rem;
  font-size: 0.95rem;
  font-variant-numeric: tabular-nums;
  font-kerning: none;
  white-space: nowrap;

  b { display: inline-block; min-width: 4.7ch; text-align: end }

  @media (max-width: 700px), (max-height: 560px) {
    margin-bottom: calc(var(--panel-gap) / -2);
    padding: 0.1rem 0.7rem;
    border-radius: 8px;
    font-size: 0.76rem;
    line-height: 1.2;
  }
}

.instruments {
  grid-area: instruments;
  display: grid;
  gap: 0.7rem;
  padding: 0.8rem 0.95rem 0.95rem;
  font-variant-numeric: tabular-nums;

  .headline { display: flex; justify-content: space-between }
  .headline p { display: grid }
  .air { text-align: end }
  strong { font-size: 1.65rem; line-height: 1.15 }
  .is-gone strong { color: var(--faded); font-weight: 400; opacity: 0.7 }

  /* They close up by as much as the clock's line takes, so the radio is no nearer the craft. */
  @media (max-width: 700px), (max-height: 560px) {
    gap: 0.2rem;
    padding: 0.25rem 0.7rem 0.4rem;
    line-height: 1.2;

    strong { font-size: 1.1rem }
    .headline p { display: block }
    .eyebrow { font-size: 0.6rem; letter-spacing: 0.06em }
  }
}

.meter {
  display: grid;
  gap: 0.3rem;
  color: var(--faded);
  font-size: 0.85rem;

  p { display: flex; justify-content: space-between; gap: 0.5rem; white-space: nowrap }
  b { color: var(--cream) }
  small { font-size: 0.76rem; color: var(--mint) }
  .bar { position: relative; height: 0.5rem; border-radius: 1rem; background: rgb(255 244 230 / 0.14) }
  .level { height: 100%; border-radius: inherit; background: var(--mint) }
  .mark { position: absolute; inset-block: -0.2rem; width: 3px; border-radius: 2px; background: var(--cream); box-shadow: 0 0 0 1px #1c0e1a; transition: left 0.4s }
  .lost { position: absolute; inset: 0 0 0 auto; border-radius: 0 1rem 1rem 0; background: repeating-linear-gradient(120deg, #1c0e1a 0 3px, transparent 3px 6px) }
  .sunlight { display: flex; align-items: center; gap: 0.25rem }
  .is-sunny { color: var(--amber) }
  &.charge .level { background: var(--amber) }
  &.is-low .level { background: var(--coral) }
  &.is-low small { color: var(--coral) }

  @media (max-width: 700px), (max-height: 560px) {
    gap: 0.15rem;
    font-size: 0.76rem;

    small { font-size: 0.68rem }
  }
}

.tray {
  grid-area: tray;
  justify-self: center;
  width: min(100%, 56rem);
  transition: opacity 0.3s;

  h2 { margin-bottom: 0.45rem; color: var(--cream); text-align: center; text-shadow: 0 1px 4px #1c0e1a }
  .parts { display: grid; grid-template-columns: repeat(9, minmax(0, 1fr)); gap: 0.35rem }
  &.is-locked { opacity: 0.45 }

  /* It sits between the flying buttons, and well clear of them. */
  @media (any-pointer: coarse) {
    --left-room: calc(2 * var(--key-size) + var(--key-gap) + 2.4rem);
    --right-room: calc(var(--spin-key-width) + 2.5rem);

    width: min(100% - var(--left-room) - var(--right-room), 56rem);
    margin-left: calc(var(--left-room) - var(--right-room));
  }

  /* The flying buttons have a row of their own. */
  @media (max-width: 700px) and (orientation: portrait) { width: 100%; margin-left: 0 }
}

button.part {
  position: relative;
  display: grid;
  justify-items: center;
  gap: 0;
  min-width: 0;
  padding: 0.4rem 0.1rem;
  color: var(--cream);
  font-size: 0.78rem;
  line-height: 1.3;
  opacity: 1;
  transition: translate 0.15s, border-color 0.15s;

  .emblem { width: 2.5rem; height: 2.5rem }
  small { color: var(--faded) }
  .side { display: none; position: absolute; top: 0.15rem; width: 100%; font-size: 0.6rem; text-align: center }
  kbd { position: absolute; top: 0.25rem; left: 0.4rem; padding: 0; border: 0; background: none; box-shadow: none; color: var(--faded); font-size: 0.68rem }
  &:enabled:hover { translate: 0 -3px; border-color: var(--amber) }
  &.is-gone { border-style: dashed; background: rgb(28 14 26 / 0.35); color: var(--faded) }
  &.is-gone .emblem { opacity: 0.25; filter: grayscale(1) }
  &.is-gone kbd { display: none }

  @media (any-pointer: coarse) { kbd { display: none } }
}

/* Where the tray has no room for the parts' names, it has just their pictures and weights. */
@media (max-width: 860px), (max-height: 560px), (any-pointer: coarse) and (max-width: 1200px) {
  .tray {
    h2 { margin-bottom: 0.25rem; font-size: 0.62rem }
    .parts { gap: 0.2rem }
  }

  button.part {
    padding: 0.3rem 0;
    border-radius: 8px;
    font-size: 0.66rem;

    .emblem { width: 1.9rem; height: 1.9rem }
    small { font-size: inherit }
    span, kbd { display: none }
    .side { display: block }
    &:has(.side) .emblem { scale: 0.7; transform-origin: bottom }
  }
}

.toolbar {
  grid-area: toolbar;
  display: flex;
  gap: 0;
  padding: 0.2rem;

  button { color: var(--cream) }

  @media (max-width: 700px) and (orientation: portrait) { display: grid; grid-template-columns: auto auto }
}

.radio {
  grid-area: radio;
  display: grid;
  gap: 0.2rem;
  padding: 0.7rem 0.95rem;
  font-size: 0.9rem;

  .eyebrow { display: flex; align-items: center; gap: 0.4rem }
  .is-silent { color: var(--faded) }
  .limit { color: var(--faded) }
  b { color: var(--cream) }

  @media (max-width: 700px), (max-height: 560px) {
    padding: 0.4rem 0.7rem;
    font-size: 0.76rem;

    .eyebrow { font-size: 0.6rem }
  }

  /* Here the race would reach down over the craft, so the briefing is kept only for screen readers. */
  @media (max-height: 639px) and (orientation: portrait) {
    &:has(.race p) .briefing { position: absolute; width: 1px; height: 1px; overflow: hidden; clip-path: inset(50%) }
  }
}

/* The race is the radio's last row, except in a window that's on its side. */
.race {
  display: flex;
  flex-wrap: wrap;
  gap: 0 0.7rem;
  color: var(--faded);

  &:not(:has(p)) { display: none }
  b { white-space: nowrap }
  .is-ahead { color: var(--mint) }
  .is-behind { color: var(--coral) }

  @media (max-width: 700px) and (orientation: portrait) { font-size: 0.68rem }

  /* The only room is under the clock's line, between the instruments and the toolbar. */
  @media (max-height: 560px) and (orientation: landscape) {
    --left-room: calc(var(--inset) + var(--instruments-width) + var(--panel-gap));
    --right-room: calc(var(--inset) + var(--toolbar-width) + 1.5 * var(--panel-gap));

    position: absolute;
    top: var(--instruments-top);
    left: var(--left-room);
    flex-direction: column;
    max-width: calc(100% - var(--left-room) - var(--right-room));
    padding: 0.2rem 0.7rem;
    border-radius: var(--radius);
    background: var(--glass);
    line-height: 1.15;
  }
}

.tip-place { grid-area: tip; justify-self: center }

.tip {
  display: flex;
  flex-wrap: wrap;
  align-items: center;
  justify-content: center;
  gap: 0.6rem 1rem;
  padding: 0.6rem 1rem;
  font-size: 1rem;
  text-align: center;
  animation: appear 0.5s;

  kbd { padding: 0.05rem 0.4rem; border: 0; border-radius: 5px; background: var(--cream); color: #1c0e1a; font-size: 0.95em; font-weight: 700 }
  &.is-urgent { border-color: var(--coral) }

  @media (max-width: 700px), (max-height: 560px) { padding: 0.35rem 0.7rem; font-size: 0.82rem }
}

/* The first part is blank, so that a tip doesn't flash up when the craft only touches down. */
@keyframes appear { 0%, 40% { opacity: 0 } }

/* The flying buttons, which only a touch screen has. */
.pad {
  display: none;
  grid-area: tip / 1 / -1 / -1;
  align-self: end;
  gap: var(--key-gap);

  button { display: grid; place-items: center; width: var(--key-size); height: var(--key-size); border-radius: 50%; color: var(--cream); font-size: 1.8rem; touch-action: none; -webkit-touch-callout: none }
  svg { width: 2rem; height: 2rem }
  .key-spin { width: var(--spin-key-width); margin-left: auto; border-radius: 3rem }
  .is-held { background: var(--amber); color: #1c0e1a }

  @media (any-pointer: coarse) { display: flex }
  @media (max-width: 700px) and (orientation: portrait) { grid-area: pad; padding: 0.3rem 0.3rem 0.6rem }
}

/* A summit picture with its words and buttons. It fills the window, at the summit or from the book. */

.picture-page {
  /* The picture gets the height that the heading, the records and the buttons leave. */
  --words-height: 12.5rem;

  inset: 0;
  display: grid;
  align-content: safe center;
  justify-items: center;
  gap: 1rem;
  overflow-y: auto;
  padding: 1rem;
  background: #0d0814;

  h1 { margin: 0; font-size: 1.5rem; color: inherit }
  canvas { width: min(100%, max(100dvh - var(--words-height), 16rem) * 1.6); height: auto; border-radius: var(--radius); box-shadow: 0 0 0 1px rgb(255 244 230 / 0.18) }
  footer { display: flex; flex-wrap: wrap; justify-content: center; gap: 0.5rem }
  p { margin: 0 0 0.4rem }
  ul { margin: 0; padding-left: 1.2rem; color: var(--faded) }
  li { margin: 0 }

  /* "Add it" takes one more row. */
  &:has(.left-out) { --words-height: 15rem }
}

/* The summit waits a moment, so that the landing is seen before the picture covers it. */
.summit { position: absolute; animation: appear 2.6s }

/* A record opens in a dialog, which has none of the frame that Stet's look would give it. */
dialog.picture-page {
  position: fixed;
  width: auto;
  height: auto;
  max-width: none;
  max-height: none;
  margin: 0;
  border: 0;
  border-radius: 0;
  animation: none;

  > * { margin: 0 }
  footer { padding: 0 }
}

.records {
  display: flex;
  flex-wrap: wrap;
  justify-content: center;
  gap: 0.4rem 2rem;
  outline: none;

  p { margin: 0 }
  .record, .left-out { display: flex; flex-wrap: wrap; align-items: baseline; justify-content: center; gap: 0.2rem 0.6rem }
  .left-out { width: 100%; color: var(--amber); text-align: center }
}

/* Where the picture is large enough to read, its words are repeated only for screen readers. */
@media (min-width: 700px) and (min-height: 560px) {
  .story { position: absolute; width: 1px; height: 1px; overflow: hidden; clip-path: inset(50%) }
}

/* Dialogs */

dialog { background: #26151f; color: var(--cream) }

button:not(.primary, .ghost, .plain) { background: #4a3040; color: var(--cream) }

dialog.discard {
  width: 24rem;
  text-align: center;

  .emblem { width: 5rem; height: 5rem; margin: 0 auto }
  h2 { margin-block: 0 0.5rem; font-size: 1.3rem }
  p { color: var(--faded) }
  dl { display: grid; grid-template-columns: 1fr; gap: 0.4rem; margin-block: 1rem }
  dl div { display: flex; align-items: baseline; justify-content: space-between; gap: 1rem }
  dd { margin: 0 }
  strong { color: var(--mint) }
  footer { display: grid; grid-template-columns: 1fr 1fr; gap: 0.5rem }
}

dialog.camps, dialog.which-climb { width: 26rem; p { color: var(--faded) } }

/* The button that agrees to go back is well away from those that ask, so a second tap can't land on it. */
main:has(dialog.camps) .confirm-buttons .danger { order: -1; margin-right: auto }

dialog.book {
  width: 52rem;

  > header { display: flex; align-items: center; justify-content: space-between }
  h2 { margin: 0 }
  > p { color: var(--faded) }
  tr { --row-background: #26151f }
  thead th { background: #26151f }
  .row { --gap: 0.25rem; flex-wrap: nowrap; justify-content: end }
  button.record { color: var(--cream); font-variant-numeric: tabular-nums }
  button.record svg { color: var(--amber) }
}

dialog.help { width: 33rem; ul { display: grid; gap: 0.5rem; padding: 0; list-style: none } li { margin: 0 } b { color: var(--amber) } }

/* Notices hang below the toolbar, and end well above the flying buttons. */

.toasts {
  --top: calc(var(--inset) + var(--toolbar-height) + var(--inset) / 2);
  --toasts-inset: var(--top) var(--inset) auto auto;

  @media (max-width: 700px), (max-height: 560px) { gap: 0.2rem }

  /* They're as wide as the window, so they hang just below the instruments too. */
  @media (max-width: 700px) and (orientation: portrait) {
    --top: calc(var(--instruments-top) + var(--instruments-height) + 0.05rem);

    width: calc(100vw - 2 * var(--inset));
  }
}

.toast {
  border-color: var(--mint);
  background: #26151f;
  color: var(--cream);

  &[data-kind=warning] { border-color: var(--amber); .toast-dismiss { display: none } }

  @media (any-pointer: coarse) { kbd { display: none } }
  @media (max-width: 700px), (max-height: 560px) {
    gap: 0.4rem;
    padding: 0.2rem 0.3rem 0.2rem 0.7rem;
    font-size: 0.82rem;
    line-height: 1.2;
  }
}
