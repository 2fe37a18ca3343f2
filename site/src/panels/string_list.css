ul { display: grid; gap: 5px; margin: 0; padding: 0; list-style: none }
li { display: grid; grid-template-columns: 2.2rem minmax(0, 1fr); gap: 8px; align-items: center; margin: 0 }
.whole { text-align: end; color: var(--muted-foreground); font-variant-numeric: tabular-nums }
.parts { display: flex; min-width: 24px }

button {
  container-type: inline-size;
  flex-basis: 0;
  min-width: 0;
  height: 30px;
  padding: 0;
  border-radius: 6px;
  box-shadow: inset 0 0 0 1px var(--background);
  background: color-mix(in oklab, currentColor 20%, transparent);
  transition: background-color .25s;
}

button span { display: block; width: 100%; color: var(--cream); text-align: center; white-space: nowrap }
button small { color: inherit; opacity: .8 }
button:hover, .ringing.sympathy { background: color-mix(in oklab, currentColor 42%, transparent) }
.ringing:not(.sympathy) { background: currentColor }
.ringing:not(.sympathy) span { color: var(--background) }

@container (width < 42px) {
  small { display: none }
}
