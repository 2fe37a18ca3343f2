.wire { fill: none; stroke: var(--sky-ink); stroke-width: 1.3; opacity: .8 }

text {
  fill: var(--sky-ink);
  font-size: 11.5px;
  text-anchor: middle;
}
