/* On a phone the village keeps a size that a finger can use, and scrolls sideways. */
.stage {
  overflow: auto hidden;
  scrollbar-width: thin;
  background: linear-gradient(#8fc3e6, #d5e9ee 50%, #fbf0d5);
}

.layers {
  position: relative;
  width: max(900px, min(100%, (100svh - 130px) * 2));
  aspect-ratio: 2;
  margin-inline: auto;
  user-select: none;
}

.layers > :global(svg) {
  position: absolute;
  inset: 0;
  width: 100%;
  overflow: visible;
  will-change: transform;
}

.changing { opacity: .35 }
