@import "stet/look";

@palette { color: #b5322e; gray: warm }

:root {
  --font-heading: Rockwell, "Roboto Slab", "DejaVu Serif", Georgia, serif;
  --cream: #fff7e6;
  --red: #b5322e;
  --gold: #ffcd4d;
  --slate: #343a4e;
}

html, body { background: #261c1d }

/* The page narrows in a low window, so that the scene and its controls show together. */
main {
  width: min(100% - 2rem, max(54rem, (100dvh - 10.75rem) * 1200 / 660), 90rem);
  margin: 0 auto;
  padding-bottom: 2rem;
  background: none;
}

main > header {
  container-type: inline-size;
  display: flex;
  flex-wrap: wrap;
  align-items: center;
  gap: 0.15rem;
  padding: 0.5rem 0;
}

h1 { margin: 0 auto 0 0; color: var(--cream); font-size: 1.5rem; font-weight: 700; overflow: hidden; text-overflow: ellipsis; white-space: nowrap }

main > header button { border: 0; background: none; box-shadow: none; color: #dccbbb }
main > header button:hover { background: #fff2; color: var(--cream) }
main > header nav { display: flex; gap: 0.15rem; margin-right: auto }
main > header nav button { position: relative; gap: 0.3rem; padding-inline: 0.6rem }
main > header nav small { color: var(--gold) }
/* It's pinned to the button's corner and takes no room, so the header fits wherever it did. */
.rosette { position: absolute; top: -0.125rem; right: 0; display: flex; color: var(--gold) }
.rosette svg { width: 0.85rem; height: 0.85rem; fill: #3f7fe0 }
main > header [aria-pressed="true"]:enabled { background: var(--red); color: var(--cream) }

@container (max-width: 68rem) {
  main > header > button span { display: none }
}

@container (max-width: 53rem) {
  main > header nav { order: 1; width: 100% }
}

/* The canvas's two shapes are those of scene/layout.stet. */
canvas {
  display: block;
  width: 100%;
  aspect-ratio: 1200 / 660;
  border-radius: 12px 12px 0 0;
  touch-action: manipulation;
  -webkit-tap-highlight-color: transparent;
}

canvas.pointing { cursor: pointer }
#stage:focus-visible { outline: none }
.shop:has(#stage:focus-visible) { border-radius: 12px; outline: 2px solid #fff7e655; outline-offset: 2px }

/* A long caption grows the bar away from the scene, so it never covers it or moves the links. */
.controls {
  display: flex;
  align-items: center;
  gap: 0.5rem 1rem;
  min-height: 4.75rem;
  padding: 0.6rem 1.1rem;
  border-radius: 0 0 12px 12px;
  background: var(--cream);
}

/* A touch screen's larger text would give the goals another line, and push the bar off the window. */
.captions { flex: 1; min-width: 0; overflow-wrap: anywhere; font-size: 0.875rem }
.captions p { margin: 0 }
.verdict { font: 700 1.1rem / 1.35 var(--font-heading) }
.outlook { color: var(--slate) }

.buttons { display: flex; gap: 0.5rem }
.buttons button { min-height: 2.75rem; white-space: nowrap }
.buttons button:nth-last-child(-n + 2) { min-width: 7rem }
.buttons .primary { font: 700 1.05rem var(--font-heading) }

.ledger {
  display: grid;
  grid-template-columns: repeat(auto-fit, minmax(9rem, 1fr));
  gap: 1rem 2rem;
  padding: 1.25rem 1.1rem;
  color: #dccbbb;
}

.ledger h2 { margin: 0 0 0.5rem; padding-bottom: 0.4rem; border-bottom: 1px solid #fff3; color: var(--cream); font-size: 1rem }
.ledger small { display: block; color: var(--gold); font: 0.85rem var(--font-sans); white-space: nowrap }
.ledger p { margin: 0; word-spacing: 0.15em }
.ledger ul { margin: 0; padding: 0; list-style: none }
.ledger li { display: flex; justify-content: space-between; margin: 0 }
.ledger .total, .ledger .rescues { color: var(--cream); font-weight: 700; text-align: right; word-spacing: normal }

.old-butcher, .champion { padding-inline: 1.1rem; border: 0; color: #dccbbb }
/* A scroll stops on a whole pixel, which without a margin can clip the last row. */
.steps { display: flex; flex-wrap: wrap; gap: 0.5rem 2.5rem; margin: 0.25rem 0 0.5rem; scroll-margin: 0.25rem }
.steps li { margin: 0 }
.steps b { color: var(--cream); font: 700 1.1rem var(--font-heading); letter-spacing: 0.05em }
.steps mark { margin-inline: 0.1em; padding-inline: 0.25em; border: 2px solid #17794a; border-radius: 0.6em; background: #ffd75e; color: #2b2024 }
.steps small { display: block; color: var(--gold) }

dialog { background: var(--cream) }
.help { width: min(40rem, 100% - 1rem); max-width: none }
.help h2:focus-visible { outline: none }
.help ol li { margin-block: 0.35rem }
.help details p { margin-block: 0.5rem; font-size: 0.85rem }
.legend { display: flex; flex-wrap: wrap; gap: 0.5rem 1.25rem; padding: 0; list-style: none }
.legend li { margin: 0 }
.legend span { display: inline-block; margin-right: 0.4rem; padding: 0.2rem 0.7rem; border: 2px solid #0004; border-radius: 1rem; font: 700 1.1rem var(--font-heading) }
.legend .picked { background: #ffd75e }
.legend .rescued { border: 3px solid #17794a; background: #ffd75e }
.legend .scrap { background: #ecd6cc; rotate: -10deg }
.legend .doomed { background: #434a66; color: white; rotate: 10deg }

/* An upright phone has the tall scene, with room under it for six lines of captions. */
@media (max-width: 640px) and (orientation: portrait), (max-width: 640px) and (height >= 600px) {
  main > header { padding: 0.25rem 0.6rem }
  main > header nav button { flex: 1; gap: 0.15rem; min-height: 2rem; padding-inline: 0; font-size: 0.8rem }
  main { width: 100%; --bars: 15.3rem }
  h1 { flex: 1; font-size: min(1.1rem, 4.7vw) }
  canvas {
    /* At the least width, links are 20 pixels from middle to middle. */
    width: min(100%, max(211px, (100dvh - var(--bars)) * 400 / 600));
    margin-inline: auto;
    aspect-ratio: 400 / 600;
    border-radius: 0;
  }
  .controls { flex-direction: column; align-items: stretch; padding: 0.5rem 0.75rem; border-radius: 0 }
  .captions { min-height: 5.15rem; font-size: 0.8rem; line-height: 1.25 }
  .verdict { font-size: 0.85rem; line-height: 1.25 }
  .buttons button:nth-child(n) { flex: auto; min-width: 0; padding-inline: 0.5rem }

  /* On a small one the title goes, so that the header takes one row and leaves more to the scene. */
  @media (height < 630px) {
    main { --bars: 13.25rem }
    main > header { flex-wrap: nowrap }
    main > header nav { order: 0 }
    main > header nav button { flex-direction: column; gap: 0; padding-block: 0; line-height: 1.15 }
    main > header nav small { font-size: 0.6rem }
    h1 { display: none }
  }
}

/* In a small square window, captions beside the buttons would run off the bottom. */
@media (width > 640px) and (height < 800px) and (orientation: portrait) {
  .controls { flex-direction: column; align-items: stretch }
  .captions { min-height: 6rem }
  .buttons { justify-content: end }
}

/* In a low window, such as a phone on its side, the bar stands beside the scene. */
@media (height < 600px) and (orientation: landscape) {
  main { width: min(100%, (100dvh - 2.5rem) * 1200 / 660 + 14rem) }
  main > header { flex-wrap: nowrap; height: 2.25rem; padding: 0 0.5rem }
  main > header nav { order: 0; width: auto }
  main > header button { min-height: 2rem; padding-block: 0 }
  main > header nav button { gap: 0.15rem; padding-inline: 0.3rem; font-size: 0.75rem }
  h1 { font-size: 1rem }
  .shop {
    display: grid;
    grid-template-columns: min(100% - 11rem, (100dvh - 2.5rem) * 1200 / 660) minmax(0, 1fr);
  }
  canvas { border-radius: 0 }
  .controls {
    flex-direction: column;
    align-items: stretch;
    min-height: calc(100dvh - 2.5rem);
    padding: 0.5rem;
    border-radius: 0;
  }
  .captions { font-size: 0.8rem; line-height: 1.25 }
  .verdict { font-size: 0.85rem; line-height: 1.25 }
  .buttons { flex-wrap: wrap; gap: 0.25rem }
  .buttons button:nth-child(n) { flex: 1 0 40%; min-width: max-content; padding-inline: 0.25rem; font-size: 0.8rem }
}
