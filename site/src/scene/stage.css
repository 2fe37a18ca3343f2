.stage { position: relative; margin-left: var(--rail, 0) }

@media (width < 900px) {
  .layers { overflow: hidden }
}

.layers {
  position: relative;
  width: max(900px, min(100%, (100svh - 130px) * 2));
  aspect-ratio: 2;
  margin-inline: auto;
  user-select: none;
}

@media (height < 500px) and (orientation: landscape) {
  .layers { width: max(640px, 100%) }

  @media (width >= 900px) {
    .layers { width: clamp(640px, 200svh, 100%) }
  }
}

.layers > :global(svg) {
  position: absolute;
  inset: 0;
  width: 100%;
  overflow: visible;
  will-change: transform;
}

.changing { opacity: .35 }
.stage.crowded :global(.sympathy), .stage.crowded :global(.sympathy *) { animation: none }
