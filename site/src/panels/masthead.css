header {
  position: absolute;
  inset: 0 0 auto var(--rail, 0);
  z-index: 1;
  display: flex;
  align-items: start;
  gap: 8px;
  padding: 12px var(--gutter);
  pointer-events: none;
}

hgroup { flex: 1 }
h1, p { margin: 0; color: var(--sky-ink) }
h1 { font-size: clamp(1.15rem, 2.6vw, 1.9rem); font-weight: 600; line-height: 36px }
p { font: italic 1rem var(--font-heading) }
header > :global(:not(hgroup)) { pointer-events: auto }
header > :global(button) { border-radius: 99px }
header > :global(button:not(.primary)) { background: var(--card) }

@media (width < 1000px), (height < 680px) {
  p { display: none }
}
