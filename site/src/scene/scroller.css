/* On a phone the village keeps a size that a finger can use, and scrolls sideways. */
.scroller { position: relative; overflow: hidden }

/* A sign lies on the earth, where it hides no house. Its box stays when it goes, so that one tap too
   many builds nothing. */
.more { display: none; position: absolute; bottom: 4px; width: 76px; height: 32px }
.left { left: 8px }
.right { right: 8px }

button {
  gap: 2px;
  width: 100%;
  height: 100%;
  min-height: 0;
  padding: 0;
  border-radius: 99px;
  background: var(--cream);
  color: #232a38;
}

@media (width < 900px) {
  .scroller { overflow-x: auto; scrollbar-width: thin }
  .more { display: block }
}
