@import "stet/look";

@palette { color: #f08a4b }

html, body { height: 100%; overflow: hidden; overscroll-behavior: none; background: #1c1018 }

main { position: fixed; inset: 0; outline: none }

.stage { position: absolute; inset: 0; width: 100%; height: 100%; max-width: none; touch-action: none }

:root {
  --radius: 12px;
  --cream: #fff4e6;
  --faded: #d9c2b6;
  --mint: #5ff2c0;
  --amber: #ffc247;
  --coral: #ff7a6b;
  --glass: rgb(28 14 26 / 0.78);
}

main { color: var(--cream) }

.eyebrow { margin: 0; font-size: 0.72rem; font-weight: 700; letter-spacing: 0.16em; text-transform: uppercase; color: var(--amber) }

button.large { min-height: 3rem; padding-inline: 1.4rem; font-size: 1.05rem; font-weight: 700 }

/* The title screen */

.title-screen {
  position: absolute;
  inset: 0;
  display: grid;
  align-content: safe center;
  justify-items: start;
  gap: 1.1rem;
  overflow-y: auto;
  padding: 1.5rem clamp(1.25rem, 6vw, 6rem);
  background: linear-gradient(90deg, rgb(28 12 24 / 0.88), rgb(28 12 24 / 0.7) 26rem, transparent 46rem);

  h1 { margin: 0; font-size: clamp(2.4rem, min(7vw, 12vh), 5.4rem); font-weight: 800; line-height: 0.95; letter-spacing: -0.03em; color: inherit }
  .pitch { max-width: 25rem; margin: 0; font-size: 1.08rem; line-height: 1.5 }
  form { display: flex; flex-wrap: wrap; align-items: center; gap: 0.5rem; margin: 0 }
  form > * { margin: 0; align-self: center }
  label { display: flex; align-items: center; gap: 0.5rem; margin-left: 0.5rem; color: var(--faded) }
  input { width: 5.2rem }
  small { color: var(--faded) }
}
