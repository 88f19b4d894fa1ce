@import "stet/look";

@palette { color: #b5322e; gray: warm }

:root {
  --font-heading: Rockwell, "Roboto Slab", "DejaVu Serif", Georgia, serif;
  --cream: #fff7e6;
  --red: #b5322e;
  --slate: #343a4e;
}

body { background: #f3e7cf }

/* The page narrows in a low window, so that the scene and its controls show together. */
main {
  width: min(100% - 2rem, max(50rem, (100dvh - 10rem) * 1200 / 660), 90rem);
  margin: 0 auto;
  padding-bottom: 2rem;
}

main > header {
  display: flex;
  flex-wrap: wrap;
  align-items: center;
  gap: 0.25rem 0.75rem;
  padding: 0.5rem 0;
}

h1 { margin: 0 auto 0 0; color: var(--red); font-size: 1.5rem; font-weight: 700 }

/* The canvas's two shapes are those of scene/layout.stet. */
canvas {
  display: block;
  width: 100%;
  aspect-ratio: 1200 / 660;
  border-radius: 12px 12px 0 0;
  touch-action: manipulation;
  -webkit-tap-highlight-color: transparent;
}

@media (max-width: 640px) {
  main { width: 100% }
  main > header { padding-inline: 0.75rem }
  h1 { font-size: 1.1rem }
  canvas { aspect-ratio: 400 / 600; border-radius: 0 }
}
