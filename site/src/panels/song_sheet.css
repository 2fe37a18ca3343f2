.song { grid-column: 1 / -1; outline: none }
header { display: flex; align-items: center; gap: 12px; white-space: nowrap }
header + p { margin: 2px 0 14px }
.actions { display: flex; flex-wrap: wrap; gap: 8px }
header button, .actions button { min-height: 42px }

.bars {
  display: grid;
  grid-auto-flow: dense;
  grid-template-columns: repeat(auto-fill, minmax(clamp(80px, 11vw, 140px), 1fr));
  gap: 8px;
  margin-top: 14px;
}

.editing { grid-column: 1 / -1; min-width: 0 }

/* A long song fills a phone's screen, so there the controls go right under their bar's row. */
@media (width < 700px), (height < 500px) {
  .bars > * { order: var(--place) }
}

.bar {
  position: relative;
  display: grid;
  place-content: center;
  height: auto;
  min-height: 84px;
  padding: 16px 2px 6px;
  border: 1px solid var(--border);
  border-radius: var(--radius);
  background: var(--card);
  line-height: 1.25;
  text-align: center;
}

.bar:hover { border-color: var(--muted-foreground) }
.bar[aria-pressed=true] { border-color: var(--cream); background: var(--accent) }
.bar[aria-current=true] { border-color: var(--gold); box-shadow: 0 0 18px #ffd27a40, inset 0 0 24px #ffd27a30, inset 0 -5px var(--gold) }
strong { color: var(--muted-foreground); font: 600 1.1rem var(--font-heading); word-spacing: .1em }
.place { position: absolute; top: 3px; left: 7px; color: var(--muted-foreground) }
.chord-name { color: var(--gold) }
.lacking { border-style: dashed }
.lacking strong { opacity: .5 }
.needs { color: #ff9d94 }
