.coat { --paint: currentColor }
.face { --paint: #f3cba6 }
.boots { --paint: #54403c }

/* The players are lamplit, so the night doesn't darken them. */
.player { --night: 0; transition: opacity 1s }
.ladder { fill: none; stroke: #c9a06c; opacity: .55 }
.rungs { stroke-width: 8; stroke-dasharray: 1 6 }
.climber { translate: 0 0; transition: translate 4.5s ease-in-out }

/* The song can start at any time, and doesn't wait for anyone to climb. */
.prompt, .prompt .climber { transition: none }

.leaving { opacity: 0; transition-delay: 3s }
.leaving .climber { translate: 0 var(--climb); transition-duration: 3s }

@starting-style {
  .player { opacity: 0 }
  .climber { translate: 0 var(--climb) }
}

.halo { fill: var(--gold); opacity: 0; transition: opacity .6s }
.hair { stroke: #fff7e0; stroke-width: .8 }
.stick { fill: none; stroke: #e0a763; stroke-width: 1.5 }
.arm { stroke: currentColor; stroke-width: 2.6; stroke-linecap: round; transform-origin: 2px -17px }

.bow { transform-origin: 17px -13px; transition: transform .5s }
.player:not(.bowing) .bow { transform: translate(-2px, 7px) rotate(75deg) }
.player:not(.bowing) .arm { rotate: 25deg }

.bowing .halo { opacity: .16 }
.bowing .bow { animation: draw-bow 1.5s ease-in-out infinite alternate }
.bowing .arm { animation: follow-bow 1.5s ease-in-out infinite alternate }

.stroller { --dimming: 30%; animation: stroll 11s ease-in-out infinite alternate }
.lantern { fill: var(--gold); opacity: var(--night) }
.lantern-light { fill: var(--gold); opacity: calc(var(--night) * .18) }

@keyframes draw-bow { from { translate: 0 -9px } to { translate: 0 6px } }
@keyframes follow-bow { from { rotate: -32deg } to { rotate: 20deg } }
@keyframes stroll { 0%, 20% { translate: -12px 0 } 80%, 100% { translate: 12px 0 } }
