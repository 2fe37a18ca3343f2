.stage { position: relative }

/* On a phone the village keeps a size that a finger can use, and scrolls sideways. */
.scroller { position: relative; overflow: hidden }

@media (width < 900px) {
  .scroller { overflow-x: auto; scrollbar-width: thin }
  .layers { overflow: hidden }
}

.layers {
  position: relative;
  width: max(900px, min(100%, (100svh - 130px) * 2));
  aspect-ratio: 2;
  margin-inline: auto;
  user-select: none;
}

.layers > :global(svg) {
  position: absolute;
  inset: 0;
  width: 100%;
  overflow: visible;
  will-change: transform;
}

.changing { opacity: .35 }
.stage.crowded :global(.sympathy), .stage.crowded :global(.sympathy *) { animation: none }
