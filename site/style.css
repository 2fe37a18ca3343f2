@import "stet/look";

@palette { color: #f0b95a; gray: cool }

/* This runs from 0 by day to 1 at night, and everything outdoors takes its light from it. */
@property --night { syntax: "<number>"; inherits: true; initial-value: 0 }

:root {
  color-scheme: dark;
  /* A scroll bar that came only with the picked bar's controls would move the bars sideways. */
  overflow-y: scroll;
  --cream: #f8ecd4;
  --gold: #ffd27a;
  --gutter: clamp(12px, 2vw, 24px);
  --radius: 10px;
  --font-heading: "Iowan Old Style", "Palatino Linotype", Palatino, Georgia, serif;
}

/* The page is always dark, in the blue of its own night. */
body {
  --background: #17202a;
  --foreground: #f8ecd4;
  --muted-foreground: #aab4bf;
  --card: #1f2a36;
  --popover: #1f2a36;
  --secondary: #273443;
  --accent: #2f3e4f;
  --border: #33414f;
  min-height: 100svh;
  background: var(--background);
  color: var(--foreground);
}

main {
  position: relative;
  /* Each change repaints the whole hill, so the light fades in steps and not on every frame. */
  transition: --night 3.5s steps(20);
  --sky-ink: color-mix(in oklab, #2c3547, #ffeccb clamp(0%, var(--night) * 300% - 60%, 100%));
}

/* On a phone's side, the tools stand in a rail of this width beside the village. */
@media (height < 500px) and (orientation: landscape) {
  main { --rail: 68px }
}

main.twilight { --night: .75 }
main.starry { --night: 1 }

.painted * {
  --lit-paint: color-mix(in oklab, var(--paint), #1d1a45 calc(var(--night) * var(--dimming, 64%)));
}

:where(.painted *) { fill: var(--lit-paint) }

/* The color in which a length is written. Its element sets --hue, from `hue` in harp.stet. */
.tinted { --tint: oklch(0.84 0.11 var(--hue)); color: var(--tint) }

.panels {
  display: grid;
  grid-template-columns: repeat(auto-fit, minmax(min(100%, 420px), 1fr));
  gap: 28px 48px;
  max-width: 1280px;
  margin-inline: auto;
  padding: 20px var(--gutter) 48px;
}

.panels h2 { margin: 0; color: var(--gold); font: 600 1.25rem var(--font-heading) }
.panels h2 + p { margin: 2px 0 14px }

@media (prefers-reduced-motion: reduce) {
  .stage * { animation: none !important; transition: none !important }
}
