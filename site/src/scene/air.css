.gust { opacity: 0; animation: cross linear }
.streak { fill: none; stroke: #fff; stroke-width: 1.8; stroke-linecap: round; stroke-dasharray: 14 8 200; opacity: .75 }
.leaf { fill: #d99a3a; transform-box: fill-box; animation: tumble 1.7s linear infinite }
.puff { fill: #fff; fill-opacity: calc(1 - var(--night) * .6); opacity: 0; animation: rise 5s linear infinite }

@keyframes cross {
  10%, 88% { opacity: 1 }
  to { translate: 1240px 0 }
}

@keyframes tumble { to { rotate: 1turn } }

@keyframes rise {
  15% { opacity: .7 }
  to { translate: 26px -42px; scale: 2.8 }
}
