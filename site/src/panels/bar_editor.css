.editor {
  display: flex;
  flex-wrap: wrap;
  align-items: center;
  gap: 10px 16px;
  padding: 12px;
  border-radius: var(--radius);
  background: var(--card);
  outline: none;
}

/* A longer number mustn't push the arrows onto another line as they move their bar. */
h3 { min-width: 3.5em; margin: 0; font: 600 1.1rem var(--font-heading) }
p { margin: 0 }
button { min-height: 40px }
.lengths, .moves { display: flex; flex-wrap: wrap; gap: 6px }
.lengths { flex: 1 1 560px }
.lengths small { color: inherit }
.lengths [aria-pressed=true] { border-color: var(--tint); background: var(--tint); color: var(--background) }
.lengths .missing { border: 2px dashed var(--tint); background: none; color: var(--tint) }
.segmented { height: auto; background: var(--background) }
.segmented [aria-pressed=true] { background: var(--cream); color: #232a38 }
