.stage { position: relative }

@media (width < 900px) {
  .layers { overflow: hidden }
}

.layers {
  position: relative;
  width: max(900px, min(100%, (100svh - 130px) * 2));
  aspect-ratio: 2;
  margin-inline: auto;
  user-select: none;
}

.layers > :global(svg) {
  position: absolute;
  inset: 0;
  width: 100%;
  overflow: visible;
  will-change: transform;
}

.changing { opacity: .35 }
.stage.crowded :global(.sympathy), .stage.crowded :global(.sympathy *) { animation: none }
