.wire { fill: none; stroke: var(--sky-ink); stroke-width: 1.3; opacity: .8 }

text {
  fill: var(--sky-ink);
  font-size: 11.5px;
  text-anchor: middle;
}

.planned .wire { stroke-width: 2.2; stroke-dasharray: 7 5 }
.planned text { font-weight: 700 }
.doomed .wire { stroke: #e5484d; opacity: .6 }
.doomed text { opacity: 0 }

.vibration { --glow: calc(.66 + var(--night) * .18); animation: vanish 3s ease-in forwards }
.fading { animation: settle 3s ease-in forwards }
.blur { fill: currentColor; opacity: .6 }
.ratio { font-size: 10px; font-style: italic }

.swinging {
  fill: none;
  stroke: currentColor;
  stroke-width: 2;
  vector-effect: non-scaling-stroke;
  animation: swing 90ms ease-in-out infinite alternate;
}

.bowed, .bowed .fading { animation: none }
.sympathy .blur { opacity: .4 }
.sympathy .swinging { stroke-width: 1 }

@media (width < 1000px) {
  .name { font-size: 15px }
  .ratio { font-size: 13px }
}

@keyframes swing { to { scale: 1 -1 } }
@keyframes settle { to { scale: 1 .15 } }
@keyframes vanish { to { opacity: 0 } }
