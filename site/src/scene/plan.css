.level { fill: #fff; opacity: calc(.24 - var(--night) * .15) }
.aim { fill: none; stroke: var(--sky-ink); stroke-dasharray: 3 3; opacity: .6 }
