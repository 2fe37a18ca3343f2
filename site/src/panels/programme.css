ol { display: grid; grid-template-columns: repeat(3, 1fr); gap: 8px; margin: 0; padding: 0; list-style: none }
li { margin: 0 }

.chord {
  display: grid;
  place-content: center;
  gap: 2px;
  width: 100%;
  height: 76px;
  border: 1px solid var(--border);
  border-radius: var(--radius);
  background: var(--card);
  text-align: center;
  transition: border-color .4s, box-shadow .4s;
}

.chord:hover { border-color: var(--muted-foreground) }
.chord[aria-current=true] { border-color: var(--gold); box-shadow: 0 0 18px #ffd27a40, inset 0 0 24px #ffd27a20 }
strong { color: var(--cream); font: 600 1.35rem var(--font-heading); letter-spacing: .1em }
.names { word-spacing: .3em }
small { color: var(--gold) }
