.toolbar {
  display: flex;
  flex-wrap: wrap;
  align-items: center;
  gap: 10px 16px;
  max-width: 1280px;
  margin-inline: auto;
  padding: 14px var(--gutter) 0;
}

.tools, .cluster { display: flex; align-items: center; gap: 6px }
.tools button, .toolbar > button { min-height: 42px }
.segmented { margin-inline-start: auto; background: var(--card) }

.tools [aria-pressed=true] { background: var(--cream); border-color: var(--cream); color: #232a38 }

.caption { flex-basis: 100%; min-height: 1lh; margin: 0; color: var(--cream) }

@media (width < 700px) {
  .tools { flex-basis: 100% }
  .tools button { flex: 1; flex-direction: column; gap: 2px; height: auto; padding: 7px 0 5px }
  .toolbar > button { flex-basis: 100% }
  .caption { order: -1; min-height: 2lh }
}

@media (height < 500px) and (orientation: landscape) {
  .tools {
    position: absolute;
    inset: 0 auto auto 0;
    flex-direction: column;
    align-items: stretch;
    width: var(--rail);
    height: min(100svh, 320px);
    padding: 4px;
  }

  .tools button { flex: 1; flex-direction: column; gap: 2px; padding: 0; font-size: .85em }
}
