.help { width: min(40rem, 100vw - 24px) }
h2 { font: 600 1.5rem var(--font-heading); outline: none }
strong { color: var(--gold) }
p { color: inherit }
